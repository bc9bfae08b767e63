import random
import sim
import tasks
import ./fixtures { batch_of }

fn expect_sorts(strings: [List<u8>], depth: Size = 0) {
  var batch = batch_of(strings)
  batch.sort(depth)
  expect List.filled_by(batch.count(), position => copy batch.record(position)) == strings.sorted()
}

test "a batch sorts as std does" (strings: List<List<u8>>) { expect_sorts(strings) }

// A NUL byte looks like the padding of a short word, and 255 has the top bit.
fn strings_after(prefix_size: Size, count: Size) -> List<List<u8>> {
  var rng = random.new(7)
  alphabet: [u8; 3] = [0, 'a', 255]
  List.filled_by(count, _ => {
    List.filled(prefix_size, u8('p')) + List.filled_by(rng.below(14), _ => alphabet[rng.below(3)])
  })
}

test "a batch sorts records that agree for a long way, whether or not it's told so" {
  prefix_size = each(0, 7, 8, 250, 300, max_depth_bytes - 6, max_depth_bytes + 44)
  expect_sorts(strings_after(prefix_size, each(25, 300)), each(0, prefix_size))
}

test "a batch sorts so many records that their numbers take a third byte of each entry" {
  set_time_limit(120s)
  expect_sorts(strings_after(each(0, 9), 1 << 16))
}

test "a batch leaves sorted records in order" { expect_sorts(strings_after(3, 100).sorted()) }

test "a record only stands out if no other begins as it does" {
  strings = strings_after(3, 100)
  var batch = batch_of(strings), found = 0
  batch.sort(each(0, 3))
  for position in 0..batch.count() {
    record = batch.record(position)
    for size in 0..=record.size {
      if not batch.stands_out(position, size) { continue }
      expect strings.count(string => string.starts_with(record[..size])) == 1
      expect 0 < position < batch.count() - 1
      found += 1
    }
  }

  expect found > 0
}

test "a batch panics if records don't agree, or aren't in order, as it was told" {
  sim.allow_panics(2)
  expect tasks.isolated(() => {
    var batch = batch_of(["ab", "ac", "ba"])
    batch.sort(1)
  }) fails tasks.StopReport { .. }

  expect tasks.isolated(() => {
    var batch = batch_of(["a", "c", "b"])
    batch.keep_order()
  }) fails tasks.StopReport { .. }
}
