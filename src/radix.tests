import random

fn expect_sorts(strings: [List<u8>]) {
  var records = Block.new()
  for string in strings { records.add(string) }
  got = sorted_entries(records).map(entry => copy record_at(records.bytes, entry.at))
  expect got == strings.sorted()
}

test "it sorts as std does" (strings: List<List<u8>>) { expect_sorts(strings) }

// A NUL byte looks like the padding of a short word, and 255 has the bit that's flipped.
fn strings_after(prefix_size: Size, count: Size) -> List<List<u8>> {
  var rng = random.new(7)
  alphabet: [u8; 3] = [0, 'a', 255]
  List.filled_by(count, _ => {
    List.filled(prefix_size, u8('p')) + List.filled_by(rng.below(14), _ => alphabet[rng.below(3)])
  })
}

test "it sorts records that agree for a long way" {
  expect_sorts(strings_after(each(0, 7, 8, 250, 300), each(25, 300)))
}

test "it sorts enough records to divide among cores" {
  set_time_limit(120s)
  expect_sorts(strings_after(each(0, 9), 2 * part_size + 1))
}

test "it leaves sorted records in order" { expect_sorts(strings_after(3, 100).sorted()) }
