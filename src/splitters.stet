// Divides the order of records into ranges, called buckets, that hold about the same number.
import ./batch { Batch }
import ./block { word_at }

// A record's bucket is the number of `keys` that aren't after it. All the keys begin with `prefix`,
// and `words` has the next eight bytes of each, which settle most comparisons. It's padded to a
// power of two.
pub type Splitters { keys: List<List<u8>>, prefix: List<u8>, words: List<u64> }

// Makes at most `buckets` buckets, from a sample of the records' keys. No key may begin with
// another whole key, and then all the records that begin with one are in the same bucket.
pub fn Splitters.of(take sample: Batch, buckets: Size) -> Splitters {
  sample.sort()
  count = min(buckets, sample.count())
  var keys = List<List<u8>>()
  for bucket in 1..count { keys.push(sample.record(bucket * sample.count() / count)) }
  keys.dedup()

  prefix: List<u8> = if keys.is_empty() { [] } else { keys[0].common_prefix(keys[keys.size - 1]) }
  var words = keys.map(key => word_at(key, prefix.size))
  words.grow_to(1 << keys.size.bit_width(), u64.max_value())
  Splitters { keys, prefix, words }
}

pub fn Splitters.buckets(self) -> Size { @keys.size + 1 }

// How many bytes all of a bucket's records are sure to agree on.
pub fn Splitters.shared_bytes(self, bucket: Size) -> Size {
  if 0 < bucket < @keys.size { @keys[bucket - 1].common_prefix(@keys[bucket]).size } else { 0 }
}

pub inline fn Splitters.bucket_of(self, record: [u8]) -> Size {
  if not record.starts_with(@prefix) {
    return if record.less(@prefix) { 0 } else { @keys.size }
  }

  word = word_at(record, @prefix.size)
  var below = 0, step = @words.size / 2
  while step > 0 {
    below += step & -Int(@words[below + step - 1] < word)
    step /= 2
  }

  if @words[below] != word { return below }
  below + @keys[below..].partition_point(key => not record.less(key))
}
