import csv

fn usual_layout() -> Layout { Layout.of("reference,merchant,currency,amount,time") }

const noon = "2027-01-05T12:00:00Z"

test "columns are found by name, in any order, among others" {
  layout = Layout.of("\u{feff}Time,note, AMOUNT ,\"currency\",merchant,reference")
  line = `1970-01-01T01:00:01.5+01:00,"a, b",-12.3,eur,"Joe ""J"", Inc",r1`
  expect layout.read(line, 7) == Payment {
    place: 7,
    reference: "r1",
    merchant: `Joe ""J"", Inc`,
    money: Money { currency: currency_of("EUR"), cents: -1230 },
    time: 1_500_000,
    time_text: "1970-01-01T01:00:01.5+01:00",
  }
}

test "a header needs each column once" {
  expect Layout.of("") fails BadHeader.lacks(:reference)
  expect Layout.of("reference,merchant,currency,amount") fails BadHeader.lacks(:time)
  expect Layout.of("reference,merchant,currency,amount,time,Amount") fails BadHeader.repeats(
    :amount
  )
  expect Layout.of("reference,\"merchant") fails BadHeader.bad_quotes
}

test "a file whose lines end with CR isn't taken for an empty one" {
  expect Layout.of(
    "reference,merchant,currency,amount,time,note\rr,m,USD,1,{noon},x"
  ) fails BadHeader.bare_cr
}

test "a line that isn't a payment is rejected, with its money and reference if those can be read" {
  dollar = Money { currency: currency_of("USD"), cents: 100 }
  cases: List<(Text, Rejection)> = [
    ("", Rejection { reason: :blank_line }),
    ("r,\"m,USD,1,{noon}", Rejection { reason: :bad_quotes }),
    ("r,m\"m,USD,1,{noon}", Rejection { reason: :bad_quotes }),
    ("r,\"m\"m,USD,1,{noon}", Rejection { reason: :bad_quotes }),
    ("r,m,USD,1", Rejection { reason: :wrong_cell_count }),
    ("r,m,USD,1,{noon},", Rejection { reason: :wrong_cell_count }),
    ("r,m,US,1,{noon}", Rejection { reason: :bad_currency, reference: "r" }),
    ("r,m,U$D,1,{noon}", Rejection { reason: :bad_currency, reference: "r" }),
    ("r,m,USD,1.005,{noon}", Rejection { reason: :bad_amount, reference: "r" }),
    (
      "r,m,USD,1,2027-02-30T12:00:00Z",
      Rejection { reason: :bad_time, money: dollar, reference: "r" },
    ),
    (
      "r,m,USD,1,2027-01-05T12:00:00",
      Rejection { reason: :bad_time, money: dollar, reference: "r" },
    ),
    ("r,,USD,1,{noon}", Rejection { reason: :no_merchant, money: dollar, reference: "r" }),
    ("r\0,m,USD,1,{noon}", Rejection { reason: :nul_byte, money: dollar, reference: "r\0" }),
    ("r,m\0,USD,1,{noon}", Rejection { reason: :nul_byte, money: dollar, reference: "r" }),
  ]
  for (line, expected) in cases {
    _ = usual_layout().read(line, 2) catch Rejection(rejection) {
      expect rejection == expected
      continue
    }

    panic("{line} was accepted")
  }
}

test "the earliest and latest times can be read" {
  stamp = each("0000-01-01T00:00:00Z", "9999-12-31T23:59:59.999999Z")
  line = ",m,USD,1,{stamp}"
  expect usual_layout().read(line, 2).time_text == stamp.bytes
}

test "amounts are exact, or refused" {
  expect parse_cents("12") == 1200 and parse_cents("+0.5") == 50 and parse_cents("-0.05") == -5
  expect parse_cents("12.3400") == 1234
  expect parse_cents("92233720368547758.07") == Int.max_value()
  expect parse_cents("-92233720368547758.08") == Int.min_value()
  for text in ["", "-", ".5", "1.", "1.001", "1.-5", "--1", "1e3", " 1", "1,000", "1.2.3"] {
    expect parse_cents(text) is none
  }

  expect parse_cents("92233720368547758.08") is none
  expect parse_cents("99999999999999999999") is none
}

test "any number of cents reads back" (cents: Int) {
  size = i128(cents).abs()
  sign = if cents < 0 { "-" } else { "" }
  expect parse_cents("{sign}{size / 100}.{Int(size % 100).zero_pad(2)}") == cents
}

table Piece | text: Str {
  letter    | "a"
  comma     | ","
  quote     | "\""
  quoted    | "\"b,\""
}

fn cells_of(line: [u8]) -> List<Text>? {
  var cells = List<Text>(), at = 0
  while at <= line.size {
    (cell, end) = try cell_at(line, at)
    cells.push(cell.utf8_lossy().replace("\"\"", "\""))
    at = end + 1
  }

  cells
}

test "cells are split as the csv library splits them" (first: Piece, rest: List<Piece>) {
  line = first.text + rest.map(piece => piece.text).join("")
  rows = csv.rows(line, ',') catch _ {
    expect cells_of(line) is none
    return
  }

  expect cells_of(line) == rows[0]
}
