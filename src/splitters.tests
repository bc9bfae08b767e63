import random
import ./fixtures { batch_of }

fn splitters_of(keys: [List<u8>], buckets: Size) -> Splitters {
  Splitters.of(batch_of(keys), buckets)
}

fn Splitters.bucket_of(self, record: [u8]) -> Size {
  var batch = Batch.new()
  batch.add_record(record)
  @next_group(batch.records.filled(), 0).buckets[0]
}

fn expect_divides(keys: [List<u8>], others: [List<u8>], buckets: Size) {
  splitters = splitters_of(keys, buckets)
  expect splitters.buckets() <= max(buckets, 1)
  records = (keys + others).sorted()
  for index, record in records {
    bucket = splitters.bucket_of(record)
    expect bucket == splitters.keys.count(key => key <= record)
    for other in 0..splitters.buckets() {
      expect splitters.is_in(other, record) == (other == bucket)
    }

    if index > 0 and splitters.bucket_of(records[index - 1]) == bucket {
      expect record.common_prefix(records[index - 1]).size >= splitters.shared_bytes(bucket)
    }
  }
}

test "any record has a bucket" (keys: List<List<u8>>, others: List<List<u8>>, buckets: u8) {
  expect_divides(keys, others, buckets)
}

// A NUL byte looks like the padding of a short word, and 255 like that of the list of words.
test "buckets are right when their keys agree for a long way" {
  var rng = random.new(each(0..4))
  (alphabet, prefix_size) = ([u8(0), 'a', 255], each(0, 3, 8, 9, 40))
  strings = List.filled_by(200, index => {
    stem = List.filled(rng.below(20), alphabet[rng.below(3)])
    ending = List.filled_by(rng.below(4), _ => alphabet[rng.below(3)])
    List.filled(if index < 180 { prefix_size } else { rng.below(41) }, u8('p')) + stem + ending
  })

  expect_divides(strings[..100], strings[100..], each(2, 8, 100))
}

test "buckets are even, and a common key has just one" {
  keys = List.filled_by(100, number => [u8(max(number, 50))].list())
  splitters = splitters_of(keys, 10)
  sizes = keys.chunks_by(key => splitters.bucket_of(key)).map(bucket => bucket.size)
  expect sizes == [60, 10, 10, 10, 10]
}
