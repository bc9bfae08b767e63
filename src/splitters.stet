// Divides the order of records into ranges, called buckets, that hold about the same number.
import cpu/simd
import ./batch { Batch }
import ./block { record_at, size_at, word_at }

// A record's bucket is the number of `keys` that aren't after it. All the keys begin with `prefix`,
// and `words` has the next eight bytes of each, which settle most comparisons. It's padded to a
// power of two. `tie_ends` says where the keys that have each word end.
pub type Splitters {
  keys: List<List<u8>>,
  prefix: List<u8>,
  words: List<u64>,
  tie_ends: List<Size>,
}

// Makes at most `buckets` buckets, from a sample of the records' keys. No key may begin with
// another whole key, and then all the records that begin with one are in the same bucket.
pub fn Splitters.of(take sample: Batch, buckets: Size) -> Splitters {
  sample.sort()
  count = min(buckets, sample.count())
  var keys = List<List<u8>>()
  for bucket in 1..count { keys.push(sample.record(bucket * sample.count() / count)) }
  keys.dedup()

  prefix: List<u8> = if keys.is_empty() { [] } else { keys[0].common_prefix(keys[keys.size - 1]) }
  var words = keys.map(key => word_at(key, prefix.size))
  words.grow_to(1 << keys.size.bit_width(), u64.max_value())
  tie_ends: List<Size> =
    words.map(word => words[..keys.size].partition_point(other => other <= word))
  Splitters { keys, prefix, words, tie_ends }
}

pub fn Splitters.buckets(self) -> Size { @keys.size + 1 }

// Whether a key is in a bucket's range. This doesn't share the search that deals the records.
pub fn Splitters.is_in(self, bucket: Size, key: [u8]) -> Bool {
  (bucket == 0 or not key.less(@keys[bucket - 1]))
    and (bucket == @keys.size or key.less(@keys[bucket]))
}

// How many bytes all of a bucket's records are sure to agree on.
pub fn Splitters.shared_bytes(self, bucket: Size) -> Size {
  if 0 < bucket < @keys.size { @keys[bucket - 1].common_prefix(@keys[bucket]).size } else { 0 }
}

// Searches run side by side, so that no step waits for the one before.
pub const group_size = 32

// Some records of a block. Each is from its own start up to the next, counting its header.
pub data Group {
  count: Int where 0 <= it <= group_size = 0,
  starts: [u32; group_size + 1] = [0; group_size + 1],
  buckets: [u32; group_size] = [0; group_size],
}

// Returns the next records of a block from offset `start`, with their buckets.
pub inline fn Splitters.next_group(self, records: [u8], start: Size) -> Group {
  var group = Group {}, words = [u64(0); group_size], at = start
  while group.count < group_size and at < records.size {
    group.starts[group.count] = u32(at)
    words[group.count] = @word_of(record_at(records, at))
    group.count += 1
    at += size_at(records, at)
  }

  group.starts[group.count] = u32(at)
  below = count_below(@words, words)
  for k in 0..group.count {
    var bucket = Int(below[k])
    if @words[bucket] == words[k] {
      bucket = @break_tie(record_at(records, group.starts[k]), bucket)
    }

    group.buckets[k] = u32(bucket)
  }

  group
}

inline fn Splitters.word_of(self, record: [u8]) -> u64 {
  if record.starts_with(@prefix) { return word_at(record, @prefix.size) }
  if record.less(@prefix) { 0 } else { u64.max_value() }
}

// For each word, counts those of `sorted` that are less.
inline fn count_below(sorted: [u64], words: [u64; group_size]) -> [u64; group_size] {
  require sorted.size.is_power_of_two()

  simd.enable_gathers()
  last = u64(sorted.size - 1)
  var below = [u64(0); group_size], step = u64(sorted.size / 2)
  while step > 0 {
    rest = step - 1
    for k in 0..group_size {
      below[k] |= if sorted[Int((below[k] | rest) & last)] < words[k] { step } else { 0 }
    }

    step /= 2
  }

  below
}

// `first` is the first key that has the record's word.
fn Splitters.break_tie(self, record: [u8], first: Size) -> Size {
  first + @keys[first..@tie_ends[first]].partition_point(key => not record.less(key))
}
