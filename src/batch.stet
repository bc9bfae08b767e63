// Sorts a block of records in memory, on one core. Each record has an entry of 64 bits, with a few
// of its bytes above its number. A vector sort orders those, then each set of ties by the next few
// bytes, and so on, so it seldom has to follow an entry to its record.
part proofs/batch

import sorted/numbers
import ./block { agree, end_at, record_at, size_at, string_at, word_at, word_of }
import ./buffer { Buffer }

// The memory that a record takes beside its bytes.
pub const bytes_per_entry = 20

const prefetch_distance = 8
const max_compared = 4       // Up to this many entries are quicker to sort by comparing records.
const max_depth_bytes = 512  // This bounds the recursion, however long two records agree.

// The top half of an entry whose record isn't known to stand out.
const unknown = u64(u32.max_value()) << 32

// Add some records, and then call `sort` or `keep_order`. Until then it has none to step through.
pub type Batch {
  pub readonly records: Buffer,
  starts: List<u32> = [],  // where each record's header is
  entries: List<u64> = [],
  kept: List<u32> = [],  // positions in the order
}
  // The records are in order.
  claim is_sorted(@records.bytes, @entries)
  claim every position in 0..@entries.size { is_marked_truly(@records.bytes, @entries, position) }
  claim every index, position in @kept { index <= position < @entries.size }
  claim every later in 0..@kept.size {
    every earlier in 0..later { @kept[earlier] < @kept[later] }
  }

pub fn Batch.new() -> Batch { Batch { records: Buffer.new() } }

pub fn Batch.with_room(bytes: Size, count: Size) -> Batch {
  var batch = Batch { records: Buffer.new(bytes) }
  batch.starts.reserve_exact(count)
  batch.entries.reserve_exact(count)
  batch
}

// This is the only way to change the records, so that the order is never out of date.
pub inline fn Batch.edit_records<E>(edit self, change: fn(edit Buffer) fails E) {
  @entries.clear()
  @kept.clear()
  change(edit @records)
}

pub fn Batch.clear(edit self) { @edit_records((edit records) => records.clear()) }

// Adds a block of records.
pub fn Batch.add(edit self, more: [u8]) { @edit_records((edit records) => records.add(more)) }

pub fn Batch.add_record(edit self, record: [u8]) {
  @edit_records((edit records) => block.add_record(edit records, record))
}

// The records in order, for proofs.
pub spec fn Batch.strings(self) -> List<List<u8>> {
  claim result.size == @entries.size
  claim every later in 0..result.size {
    every earlier in 0..later { not result[later].less(result[earlier]) }
  }

  @entries.map(entry => string_for(@records.bytes, entry))
}

pub inline fn Batch.count(self) -> Size { @entries.size }

// Returns the offset of the header of the record that's at `position` in the order.
pub inline fn Batch.start(self, position: Size) -> Size {
  claim position < @count() and string_at(@records.bytes, result) == @strings()[position]

  u32.wrap(@entries[position])
}

pub inline fn Batch.record(self, position: Size) -> [u8] {
  record_at(@records.bytes, @start(position))
}

// Whether the entries alone show that no other record begins with this one's first `size` bytes.
// It's false for the first and last records, whose neighbors may not be in the batch.
pub inline fn Batch.stands_out(self, position: Size, size: Size) -> Bool {
  claim if result and size < u32.max_value() {
    0 < position < @count() - 1
      and not agree(@strings()[position - 1], @strings()[position], size)
      and not agree(@strings()[position], @strings()[position + 1], size)
  }

  Int(@entries[position] >> 32) <= size
}

// Asks for a later record, so that it's in the cache when its turn comes.
pub inline fn Batch.prefetch_after(self, position: Size) {
  if position + prefetch_distance >= @count() { return }
  start = @start(position + prefetch_distance)
  @records.bytes.prefetch(start)
  @records.bytes.prefetch(start + 63)
}

// Records have to be kept in order, and once each.
pub inline fn Batch.keep(edit self, position: Size) {
  require position < @count(), @kept.last() is not some(last) or last < position
  claim @strings() == (old self).strings() and @kept == old @kept + [u32(position)]

  @kept.push(u32(position))
}

pub fn Batch.each_kept<E>(self, visit: fn([u8]) fails E) {
  for position in @kept { visit(@record(position)) }
}

// The records get new neighbors, so none stands out afterward.
pub fn Batch.drop_unkept(edit self) {
  claim @strings() == (old @kept).map(position => (old self).strings().get(position) else [])

  spec all = @entries
  for index, position in @kept {
    invariant @entries.size == all.size and every i in index..all.size { @entries[i] == all[i] }
    invariant every i in 0..index { @entries[i] == all[@kept[i]] | unknown }

    @entries[index] = @entries[position] | unknown
  }

  @entries.truncate(@kept.size)
  proof kept_are_sorted(@records.bytes, all, @kept, @entries)
  @kept.clear()
}

// For records that are in order already, which it checks.
pub fn Batch.keep_order(edit self) {
  claim @has_each_record_once() and identical(@records, old @records)

  @kept.clear()
  mask = load_entries(@records, 0, edit @starts, edit @entries)
  source = Source { bytes: @records.bytes, starts: @starts, mask }
  source.check_order(@entries)
  source.finish_entries(edit @entries, 0)
}

// Sorts records that agree on their first `depth` bytes, which it checks.
pub fn Batch.sort(edit self, depth: Size = 0) {
  claim @has_each_record_once() and identical(@records, old @records)

  @kept.clear()
  mask = load_entries(@records, depth, edit @starts, edit @entries)
  source = Source { bytes: @records.bytes, starts: @starts, mask }
  source.sort_by_words(edit @entries, depth)
  source.finish_entries(edit @entries, depth)
}

// Gives each record an entry with its bytes from `depth` on, and returns the mask for its number.
simd fn load_entries(
  records: Buffer,
  depth: Size,
  edit starts: List<u32>,
  edit entries: List<u64>,
) -> u64 {
  claim is_mask(result) and are_starts(records.bytes, records.size, starts)
  claim numbers_of(entries, result) == counting(starts.size)
  claim Source { bytes: records.bytes, starts, mask: result }.holds_words(entries, depth)
  claim Source { bytes: records.bytes, starts, mask: result }.all_agree(entries, depth)

  bytes = records.filled()
  starts.clear()
  entries.clear()
  if bytes.is_empty() { return 0 }
  shared = record_at(bytes, 0)[..depth]
  var at = 0
  while at < bytes.size {
    invariant at <= bytes.size and entries.size == starts.size
    invariant are_starts(records.bytes, at, starts)
    invariant every i in 0..starts.size {
      string_at(records.bytes, starts[i]).starts_with(shared)
        and entries[i] == word_of(string_at(records.bytes, starts[i]), depth)
    }

    bytes.prefetch(at + 2048)
    record = record_at(bytes, at)
    prove record == string_at(records.bytes, at) and end_at(bytes, at) == end_at(records.bytes, at)
    if not record.starts_with(shared) { panic("a bucket's records begin alike") }
    starts.push(u32(at))
    entries.push(word_at(record, depth))
    at += size_at(bytes, at)
  }

  mask = (u64(1) << entries.size.bit_width()) - 1
  prove is_mask(mask) and entries.size <= mask
  spec words = entries
  for number, edit entry in entries {
    invariant every i in number..entries.size { entries[i] == words[i] }
    invariant every i in 0..number {
      entries[i] & mask == i and entries[i] & ~mask == words[i] & ~mask
    }

    proof joined_parts(entry, u64(number), mask)
    entry = (entry & ~mask) | u64(number)
  }

  prove every i in 0..entries.size { numbers_of(entries, mask)[i] == counting(starts.size)[i] }
  mask
}

data Source { bytes: [u8], starts: [u32], mask: u64 }

inline fn Source.record(self, entry: u64) -> [u8] {
  claim result == @string(entry & @mask)

  record_at(@bytes, @starts[Int(entry & @mask)])
}

// Each entry becomes its record's start, below how many bytes set it apart from its neighbors.
fn Source.finish_entries(self, edit entries: [u64], depth: Size) {
  proved require is_mask(@mask), @holds_words(entries, depth), @is_in_order(entries)
  proved require is_permutation(numbers_of(entries, @mask), counting(@starts.size))
  claim is_sorted(@bytes, entries) and is_permutation(starts_of(entries), @starts)
  claim every position in 0..entries.size { is_marked_truly(@bytes, entries, position) }

  spec sorted = entries
  (apart, mask) = (u64(depth + 8) << 32, @mask)
  var differs_before = false
  for position in 0..entries.size {
    invariant every i in position..entries.size { entries[i] == sorted[i] }
    invariant differs_before == differs_at(sorted, position, mask)
    invariant every i in 0..position { @is_finished(entries[i], sorted, i, depth) }

    entry = entries[position]
    differs_after = entries.get(position + 1) is some(next) and entry ^ next > mask
    prove differs_after == differs_at(sorted, position + 1, mask)
    bytes = if differs_before & differs_after { apart } else { unknown }
    entries[position] = bytes | @starts[Int(entry & mask)]
    prove @is_finished(entries[position], sorted, position, depth)
    differs_before = differs_after
  }

  proof finished_entries_are_true(self, sorted, entries, depth)
}

fn Source.check_order(self, entries: [u64]) {
  claim @is_in_order(entries)

  for position in 1..entries.size {
    if @record(entries[position]).less(@record(entries[position - 1])) {
      panic("a merge gives its records in order")
    }
  }
}

// Sorts entries that hold their records' bytes from `depth` on. They still hold those afterward.
fn Source.sort_by_words(self, edit entries: [u64], depth: Size) {
  proved require is_mask(@mask), @holds_words(entries, depth), @all_agree(entries, depth)
  claim is_permutation(entries, old entries) and @is_in_order(entries)

  numbers.sort_u64s(edit entries)
  spec by_word = entries
  proof words_rise(by_word, @mask)
  mask = @mask
  var end = 1
  while end < entries.size {
    // Entries only move within a run of equal words, and the runs so far are sorted.
    invariant is_permutation(entries, by_word) and @are_ties_in_order(entries, end - 1)
    invariant every i in 0..entries.size { entries[i] & ~mask == by_word[i] & ~mask }
    invariant end > entries.size or end == 1 or by_word[end - 2] & ~mask != by_word[end - 1] & ~mask

    start = end - 1
    word = entries[start] & ~mask
    while end < entries.size and entries[end] & ~mask == word { end += 1 }

    proof reordering_keeps_words(self, by_word, entries, depth)
    if end - start > 1 { @sort_run(edit entries[start..end], word, depth) }
    end += 1
  }

  proof reordering_keeps_words(self, by_word, entries, depth)
  proof words_decide(self, entries, depth)
}

// Sorts entries that all hold `word`.
inline fn Source.sort_run(self, edit entries: [u64], word: u64, depth: Size) {
  proved require is_mask(@mask), @holds_words(entries, depth), @all_agree(entries, depth)
  proved require every entry in entries { entry & ~@mask == word }
  claim is_permutation(entries, old entries) and @is_in_order(entries)
  claim every entry in entries { entry & ~@mask == word }

  proof ties_agree_further(self, entries, word, depth)
  @sort_ties(edit entries, depth + @mask.leading_zeros() / 8)
  spec sorted = entries
  for at, edit entry in entries {
    invariant every i in 0..at {
      entries[i] & ~@mask == word and entries[i] & @mask == sorted[i] & @mask
    }

    prove word & @mask == 0
    entry = word | (entry & @mask)
  }

  prove numbers_of(entries, @mask) == numbers_of(sorted, @mask)
  proof same_numbers_same_entries(entries, old entries, word, @mask)
}

fn Source.sort_ties(self, edit entries: [u64], depth: Size) {
  proved require is_mask(@mask), @all_agree(entries, depth)
  claim is_permutation(numbers_of(entries, @mask), numbers_of(old entries, @mask))
  claim @is_in_order(entries)

  if entries.size <= max_compared or depth >= max_depth_bytes {
    entries.sort_with((a, b) => @record(a).less(@record(b)))
    return
  }

  for at, edit entry in entries {
    invariant every i in at..entries.size { entries[i] == (old entries)[i] }
    invariant every i in 0..at { entries[i] & @mask == (old entries)[i] & @mask }
    invariant every i in 0..at {
      entries[i] & ~@mask == word_of(@string((old entries)[i] & @mask), depth) & ~@mask
    }

    proof joined_parts(word_of(@string(entry & @mask), depth), entry & @mask, @mask)
    entry = (word_at(@record(entry), depth) & ~@mask) | (entry & @mask)
  }

  spec loaded = entries
  prove numbers_of(loaded, @mask) == numbers_of(old entries, @mask)
  prove every i in 0..entries.size {
    every j in 0..entries.size {
      agree(@string(entries[i] & @mask), @string(entries[j] & @mask), depth)
    }
  }

  @sort_by_words(edit entries, depth)
  proof permutation_map(entries, loaded, entry => entry & @mask)
}
