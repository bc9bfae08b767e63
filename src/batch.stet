// Sorts a block of records in memory, on one core. Each record has an entry of 64 bits, with a few
// of its bytes above its number. A vector sort orders those, then each set of ties by the next few
// bytes, and so on, so it seldom has to follow an entry to its record.
import sorted/numbers
import ./block { record_at, size_at, word_at }
import ./buffer { Buffer }

// The memory that a record takes beside its bytes.
pub const bytes_per_entry = 20

const prefetch_distance = 8
const max_compared = 4       // Up to this many entries are quicker to sort by comparing records.
const max_depth_bytes = 512  // This bounds the recursion, however long two records agree.

// The top half of an entry whose record isn't known to stand out.
const unknown = u64(u32.max_value()) << 32

// Add some records, and then call `sort` or `keep_order`. Until then it has none to step through.
pub type Batch {
  pub readonly records: Buffer,
  starts: List<u32> = [],  // where each record's header is
  entries: List<u64> = [],
  kept: List<u32> = [],  // positions in the order
}

pub fn Batch.new() -> Batch { Batch { records: Buffer.new() } }

pub fn Batch.with_room(bytes: Size, count: Size) -> Batch {
  var batch = Batch { records: Buffer.new(bytes) }
  batch.starts.reserve_exact(count)
  batch.entries.reserve_exact(count)
  batch
}

// This is the only way to change the records, so that the order is never out of date.
pub inline fn Batch.edit_records<E>(edit self, change: fn(edit Buffer) fails E) {
  @entries.clear()
  @kept.clear()
  change(edit @records)
}

pub fn Batch.clear(edit self) { @edit_records((edit records) => records.clear()) }

// Adds a block of records.
pub fn Batch.add(edit self, more: [u8]) { @edit_records((edit records) => records.add(more)) }

pub fn Batch.add_record(edit self, record: [u8]) {
  @edit_records((edit records) => block.add_record(edit records, record))
}

pub inline fn Batch.count(self) -> Size { @entries.size }

// Returns the offset of the header of the record that's at `position` in the order.
pub inline fn Batch.start(self, position: Size) -> Size { u32.wrap(@entries[position]) }

pub inline fn Batch.record(self, position: Size) -> [u8] {
  record_at(@records.bytes, @start(position))
}

// Whether the entries alone show that no other record begins with this one's first `size` bytes.
// It's false for the first and last records, whose neighbors may not be in the batch.
pub inline fn Batch.stands_out(self, position: Size, size: Size) -> Bool {
  Int(@entries[position] >> 32) <= size
}

// Asks for a later record, so that it's in the cache when its turn comes.
pub inline fn Batch.prefetch_after(self, position: Size) {
  if position + prefetch_distance >= @count() { return }
  start = @start(position + prefetch_distance)
  @records.bytes.prefetch(start)
  @records.bytes.prefetch(start + 63)
}

// Records have to be kept in order, and once each.
pub inline fn Batch.keep(edit self, position: Size) {
  require position < @count(), @kept.last() is not some(last) or last < position

  @kept.push(u32(position))
}

pub fn Batch.each_kept<E>(self, visit: fn([u8]) fails E) {
  for position in @kept { visit(@record(position)) }
}

// The records get new neighbors, so none stands out afterward.
pub fn Batch.drop_unkept(edit self) {
  for index, position in @kept { @entries[index] = @entries[position] | unknown }
  @entries.truncate(@kept.size)
  @kept.clear()
}

// For records that are in order already, which it checks.
pub fn Batch.keep_order(edit self) {
  @kept.clear()
  mask = load_entries(@records, 0, edit @starts, edit @entries)
  source = Source { bytes: @records.bytes, starts: @starts, mask }
  source.check_order(@entries)
  source.finish_entries(edit @entries, 0)
}

// Sorts records that agree on their first `depth` bytes, which it checks.
pub fn Batch.sort(edit self, depth: Size = 0) {
  @kept.clear()
  mask = load_entries(@records, depth, edit @starts, edit @entries)
  source = Source { bytes: @records.bytes, starts: @starts, mask }
  source.sort_by_words(edit @entries, depth)
  source.finish_entries(edit @entries, depth)
}

// Gives each record an entry with its bytes from `depth` on, and returns the mask for its number.
simd fn load_entries(
  records: Buffer,
  depth: Size,
  edit starts: List<u32>,
  edit entries: List<u64>,
) -> u64 {
  bytes = records.filled()
  starts.clear()
  entries.clear()
  if bytes.is_empty() { return 0 }
  shared = record_at(bytes, 0)[..depth]
  var at = 0
  while at < bytes.size {
    bytes.prefetch(at + 2048)
    record = record_at(bytes, at)
    if not record.starts_with(shared) { panic("a bucket's records begin alike") }
    starts.push(u32(at))
    entries.push(word_at(record, depth))
    at += size_at(bytes, at)
  }

  mask = (u64(1) << entries.size.bit_width()) - 1
  for number, edit entry in entries { entry = (entry & ~mask) | u64(number) }
  mask
}

data Source { bytes: [u8], starts: [u32], mask: u64 }

inline fn Source.record(self, entry: u64) -> [u8] { record_at(@bytes, @starts[Int(entry & @mask)]) }

// Each entry becomes its record's start, below how many bytes set it apart from its neighbors.
fn Source.finish_entries(self, edit entries: [u64], depth: Size) {
  (apart, mask) = (u64(depth + 8) << 32, @mask)
  var differs_before = false
  for position in 0..entries.size {
    entry = entries[position]
    differs_after = entries.get(position + 1) is some(next) and entry ^ next > mask
    bytes = if differs_before & differs_after { apart } else { unknown }
    entries[position] = bytes | @starts[Int(entry & mask)]
    differs_before = differs_after
  }
}

fn Source.check_order(self, entries: [u64]) {
  for position in 1..entries.size {
    if @record(entries[position]).less(@record(entries[position - 1])) {
      panic("a merge gives its records in order")
    }
  }
}

// Sorts entries that hold their records' bytes from `depth` on. They still hold those afterward.
fn Source.sort_by_words(self, edit entries: [u64], depth: Size) {
  numbers.sort_u64s(edit entries)
  mask = @mask
  var end = 1
  while end < entries.size {
    start = end - 1
    word = entries[start] & ~mask
    while end < entries.size and entries[end] & ~mask == word { end += 1 }
    if end - start > 1 {
      @sort_ties(edit entries[start..end], depth + mask.leading_zeros() / 8)
      for edit entry in entries[start..end] { entry = word | (entry & mask) }
    }

    end += 1
  }
}

fn Source.sort_ties(self, edit entries: [u64], depth: Size) {
  if entries.size <= max_compared or depth >= max_depth_bytes {
    return entries.sort_with((a, b) => @record(a).less(@record(b)))
  }

  for edit entry in entries {
    entry = (word_at(@record(entry), depth) & ~@mask) | (entry & @mask)
  }

  @sort_by_words(edit entries, depth)
}
