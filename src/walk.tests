import io
import system { FakeDisk }
import ./batch { Batch }
import ./buffer { Buffer }
import ./fixtures
import ./fees { Fee }
import ./payment { Money, Payment, currency_of }
import ./sorter
import ./splitters { Splitters }

with Fs, Disk, FileInfo, FileControl = FakeDisk.new()

// Each payment is a reference and its cents.
fn sorted_by_reference(payments: [(Str, Int)], folder: io.Folder) -> Cursor {
  var strings = List<List<u8>>()
  for index, (reference, cents) in payments {
    money = Money { currency: currency_of("USD"), cents }
    payment = Payment { place: index, reference, merchant: "m", money, time: 0, time_text: "t" }
    var encoded = Buffer.new()
    records.encode(records.Fields.of(payment), :by_reference, edit encoded)
    strings.push(block.record_at(encoded.bytes, 0))
  }

  limits = sorter.Limits { batch_bytes: each(1, 1000), merge_bytes: 1000, buffer_bytes: 100 }
  fixtures.cursor_on(strings, folder, limits, block_bytes: 64)
}

// Returns the rows of rounds 1 and 2, and then whether each leftover is flagged.
fn first_sweep(gateway: [(Str, Int)], settlement: [(Str, Int)]) -> List<Text> {
  numbering = Numbering { section_bits: 8, first_lines: [2] }
  folder = io.Folder.open_to_edit(".")
  cursors = [sorted_by_reference(gateway, folder), sorted_by_reference(settlement, folder)]
  trail = Trail.new(Fee {}, folder, each(1, 1000))
  leftovers = [Spool.new(folder, 1000), Spool.new(folder, 1000)]
  var walk = Walk.new(cursors, [numbering, numbering], 0s, trail, leftovers), rows = Rows.new()
  size = each(1, 1000)
  while not walk.is_finished() { walk.take_steps(:same_reference, size, edit rows) }

  text = rows.text(:exact) + rows.text(:explained) + rows.text(:differing) + rows.text(:ambiguous)
  var found = text.lines().map(row => row.utf8_lossy())
  for side in Side.all {
    var left = Batch.new()
    left.add(walk.leftovers[Int(side)].records.filled())
    left.keep_order()
    for position in 0..left.count() {
      payment = Record.at(left.records, left.start(position)).fields(:by_amount)
      found.push(
        "{side} {payment.reference.text().utf8_lossy()} {payment.is_reference_in_other_file}"
      )
    }
  }

  found
}

test "a reference pairs only with itself, and copies make a group" {
  expect first_sweep([("b", 1), ("a", 1), ("b", 1)], [("aa", 1), ("a", 1), ("b", 1)]) == [
    "a,m,USD,1,3,t,3,t",
    "1,same_reference,gateway,m,USD,1,2,t,b,yes",
    "1,same_reference,gateway,m,USD,1,4,t,b,yes",
    "1,same_reference,settlement,m,USD,1,4,t,b,yes",
    "settlement aa false",
  ]
}

test "the same reference with another amount is a trail" {
  expect first_sweep([("a", 1)], [("a", 2)]) == ["a,m,USD,-1,2,t,1,2,t,2"]
}

test "a payment is left over, and flagged, if its reference is only on an exact match" {
  expect first_sweep([("a", 1), ("a", 2)], [("a", 2)]) == ["a,m,USD,2,3,t,2,t", "gateway a true"]
}

test "a trail goes on past an exact match and past copies, and has its gateway lines first" {
  gateway: List<(Str, Int)> = [("a", 2), ("a", 3), ("a", 3), ("a", 5)]
  expect first_sweep(gateway, [("a", 4), ("a", 3), ("a", 2), ("a", 1)]) == [
    "a,m,USD,2,2,t,4,t",
    "a,m,USD,0,gateway,5,t,5",
    "a,m,USD,0,settlement,5,t,1",
    "a,m,USD,0,settlement,2,t,4",
    "1,same_reference,gateway,m,USD,3,3,t,a,yes",
    "1,same_reference,gateway,m,USD,3,4,t,a,yes",
    "1,same_reference,settlement,m,USD,3,3,t,a,yes",
  ]
}

test "an ambiguous trail is one group, after its own copies and before the next reference's" {
  gateway: List<(Str, Int)> = [("a", 1), ("a", 1), ("a", 9), ("b", 1)]
  expect first_sweep(gateway, [("a", 2), ("a", 9), ("a", 9), ("a", 3), ("b", 1), ("b", 1)]) == [
    "1,same_reference,gateway,m,USD,9,4,t,a,yes",
    "1,same_reference,settlement,m,USD,9,3,t,a,yes",
    "1,same_reference,settlement,m,USD,9,4,t,a,yes",
    "2,amounts_differ,gateway,m,USD,1,2,t,a,yes",
    "2,amounts_differ,gateway,m,USD,1,3,t,a,yes",
    "2,amounts_differ,settlement,m,USD,2,2,t,a,yes",
    "2,amounts_differ,settlement,m,USD,3,5,t,a,yes",
    "3,same_reference,gateway,m,USD,1,5,t,b,yes",
    "3,same_reference,settlement,m,USD,1,6,t,b,yes",
    "3,same_reference,settlement,m,USD,1,7,t,b,yes",
  ]
}

test "a payment that's outside its bucket's range is noticed, at either end" {
  var sample = Batch.new()
  for key in ["a\0", "c\0", "e\0"] { sample.add_record(key) }
  splitters = Splitters.of(sample, 3)
  (first, last) = (each("b", "c"), each("dd", "e"))
  folder = io.Folder.open_to_edit(".")
  cursor = sorted_by_reference([(last, 1), ("d", 1), (first, 1)], folder)
  expect cursor.is_within(splitters, 1, :by_reference) == (first == "c" and last == "dd")
}
