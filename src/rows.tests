import csv
import ./payment { Money, Payment, currency_of }

const first = Payment {
  place: 2,
  reference: "r,1",
  merchant: `Joe ""J""`,
  money: Money { currency: currency_of("USD"), cents: -5 },
  time: 0,
  time_text: "noon",
}

fn second() -> Payment {
  Payment { ..first, place: 9, reference: "", time_text: "dusk" }
}

fn line_of(payment: Payment, is_reference_in_other_file: Bool = false) -> Line {
  Line {
    fields: Fields { ..Fields.of(payment), is_reference_in_other_file },
    number: payment.place,
  }
}

test "each result has a cell for each column of its header" {
  var rows = Rows.new()
  var ours = Buffer.new(), theirs = Buffer.new()
  records.encode(Fields.of(first), :by_reference, edit ours)
  records.encode(Fields.of(second()), :by_reference, edit theirs)
  rows.add_exact(Record.at(ours, 0), Record.at(theirs, 0), (2, 9))
  rows.add_explained(i128(1) << 64, :gateway, line_of(first))
  settled = Payment { ..second(), money: Money { ..first.money, cents: 7 } }
  rows.add_differing(-12, line_of(first), line_of(settled, true))
  rows.add_probable(line_of(first), line_of(second(), true))
  rows.add_ambiguous(3, :close_in_time, :settlement, line_of(second(), true))
  rows.add_missing(:gateway, line_of(first))
  rows.add_rejected(:gateway, 4, `a"b`, Rejection { reason: :bad_quotes })

  expected: List<Text> = [
    `"r,1","Joe ""J""",USD,-5,2,noon,9,dusk`,
    `"r,1","Joe ""J""",USD,18446744073709551616,gateway,2,noon,-5`,
    `"r,1","Joe ""J""",USD,-12,2,noon,-5,9,dusk,7`,
    `"Joe ""J""",USD,-5,2,noon,"r,1",no,9,dusk,,yes`,
    `3,close_in_time,settlement,"Joe ""J""",USD,-5,9,dusk,,yes`,
    `gateway,"Joe ""J""",USD,-5,2,noon,"r,1",no`,
    `gateway,4,bad_quotes,"a""b"`,
  ]
  for outcome in Outcome.all {
    text = rows.text(outcome).utf8_lossy()
    expect text == "{expected[Int(outcome)]}\n"
    expect csv.rows(text, ',')[0].size == header(outcome).split(',').count()
  }
}

test "a rejected line reads back as it was" (text: Text) {
  line = text.replace("\n", "")
  var rows = Rows.new()
  rows.add_rejected(:gateway, 4, line, Rejection { reason: :bad_quotes })
  expect csv.rows(rows.text(:rejected).utf8_lossy(), ',')[0][3] == line
}

expect renumbered("1,a,2\n9,b\n", 0, 91) == "92,a,2\n100,b\n".bytes
expect renumbered("gateway,0,blank_line,\n", 8, 2) == "gateway,2,blank_line,\n".bytes

test "trimming keeps the rows, and only the room that they need" {
  var rows = Rows.new()
  for outcome in Outcome.all { rows.prepare_for(outcome, 100_000) }
  rows.add_missing(:gateway, line_of(first))
  before = copy rows.text(:missing)
  rows.trim()
  expect rows.text(:missing) == before and rows.room() == Rows.new().room() + before.size
}
