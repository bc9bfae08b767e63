import file_changes
import io
import system { FakeDisk }
import ./batch { Batch }
import ./payment { Money, Payment, currency_of }
import ./piles { Dealer, Writer }
import ./sorter
import ./splitters { Splitters }

with Fs, Disk, FileInfo, FileControl = FakeDisk.new()

// Each payment is a reference and its cents.
fn sorted_by_reference(payments: [(Str, Int)]) -> Cursor {
  var all = Buffer.new()
  for index, (reference, cents) in payments {
    money = Money { currency: currency_of("USD"), cents }
    payment = Payment { line: index, reference, merchant: "m", money, time: 0, time_text: "t" }
    records.encode(records.Fields.of(payment), :by_reference, edit all)
  }

  files: List<io.File> = [file_changes.create_unnamed(".")]
  splitters = Splitters.of(Batch.new(), 1)
  var writer = Writer.new(files[0], 64), dealer = Dealer.new(splitters, 64)
  dealer.deal(edit all, edit writer)
  pile = dealer.finish(0, edit writer)
  writer.finish()

  limits = sorter.Limits { batch_bytes: each(1, 1000), merge_bytes: 1000, buffer_bytes: 100 }
  var cursor = Cursor.new(".", limits)
  cursor.load(files, [pile], 0, 0)
  cursor
}

// Returns the first round's rows, and then whether each leftover is flagged.
fn first_round(gateway: [(Str, Int)], settlement: [(Str, Int)]) -> List<Text> {
  numbering = Numbering { section_bits: 8, first_lines: [2] }
  cursors = [sorted_by_reference(gateway), sorted_by_reference(settlement)]
  var walk = Walk.new(cursors, [numbering, numbering], 0s), rows = Rows.new()
  size = each(1, 1000)
  while not walk.is_done() { walk.take_steps(:same_reference, size, edit rows) }

  text = rows.text(:exact) + rows.text(:ambiguous)
  var found = text.lines().map(row => row.utf8_lossy())
  for side in Side.all {
    var left = Batch.new()
    left.add(walk.leftovers[Int(side)].filled())
    left.keep_order()
    for position in 0..left.count() {
      payment = Record.at(left.records, left.start(position)).fields(:by_amount)
      found.push(
        "{side} {payment.reference.text().utf8_lossy()} {payment.is_reference_in_other_file}"
      )
    }
  }

  found
}

test "a reference pairs only with itself, and copies make a group" {
  expect first_round([("b", 1), ("a", 1), ("b", 1)], [("aa", 1), ("a", 1), ("b", 1)]) == [
    "a,m,USD,1,3,t,3,t",
    "1,same_reference,gateway,m,USD,1,2,t,b,yes",
    "1,same_reference,gateway,m,USD,1,4,t,b,yes",
    "1,same_reference,settlement,m,USD,1,4,t,b,yes",
    "settlement aa false",
  ]
}

test "the same reference with another amount is left over, and flagged" {
  expect first_round([("a", 1)], [("a", 2)]) == ["gateway a true", "settlement a true"]
}

test "a payment that's outside its bucket's range is noticed, at either end" {
  var sample = Batch.new()
  for key in ["a\0", "c\0", "e\0"] { sample.add_record(key) }
  splitters = Splitters.of(sample, 3)
  (first, last) = (each("b", "c"), each("dd", "e"))
  cursor = sorted_by_reference([(last, 1), ("d", 1), (first, 1)])
  expect cursor.is_within(splitters, 1, :by_reference) == (first == "c" and last == "dd")
}
