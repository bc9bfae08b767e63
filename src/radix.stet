// Sorts a block's records in memory, on all cores. It sorts small entries by the records' first
// eight bytes, then each set of ties by the next eight, and so on, so it seldom has to follow an
// entry to its record.
import parallel
import ./block { Block, header_size, record_at, word_at }

// `at` is where the record's header is in the block.
pub type Entry { word: Int, pub readonly at: Size }

// The memory that a record takes while it's sorted: its entry, and the sort's copy of that.
pub const bytes_per_entry = 32

const max_compared = 2       // Up to this many entries are quicker to sort by comparing records.
const max_depth_bytes = 256  // This bounds the recursion, however long two records agree.
const part_size = 1 << 14    // The entries that one core takes at a time.

// How many entries ahead to ask for a record, so that it's in the cache when its turn comes.
pub const prefetch_distance = 16

pub fn sorted_entries(records: Block) -> List<Entry> {
  var entries = List<Entry>(), at = 0, is_sorted = true, previous = records.bytes[..0]
  var shared = Int.max_value()  // The bytes with which every record begins needn't be sorted.
  entries.reserve_exact(records.count)
  while at < records.bytes.size {
    record = record_at(records.bytes, at)
    is_sorted = is_sorted and not record.less(previous)
    if at > 0 {
      shared = record.first_items(shared).common_prefix(previous).size
    }

    entries.push(Entry { word: 0, at })
    previous = record
    at += header_size + record.size
  }

  if not is_sorted { sort_from(edit entries, records.bytes, shared) }
  entries
}

// Sorts entries whose records agree on their first `depth` bytes.
fn sort_from(edit entries: [Entry], bytes: [u8], depth: Size) {
  if entries.size <= max_compared or depth >= max_depth_bytes {
    entries.sort_with((a, b) => record_at(bytes, a.at).less(record_at(bytes, b.at)))
  } else if entries.size <= part_size {
    load_words(edit entries, bytes, depth)
    entries.sort_by_int(entry => entry.word)
    sort_ties(edit entries, bytes, depth + 8)
  } else {
    entries.parallel_chunks(part_size, (_, edit part) => load_words(edit part, bytes, depth))
    parallel.sort_by_int(edit entries, entry => entry.word)
    bounds = part_bounds(entries)
    parallel.parts(edit entries, bounds, (_, edit part) => sort_ties(edit part, bytes, depth + 8))
  }
}

fn load_words(edit entries: [Entry], bytes: [u8], depth: Size) {
  for index in 0..entries.size {
    if entries.get(index + prefetch_distance) is some(later) { bytes.prefetch(later.at + depth) }
    edit entry = entries[index]

    // Flipping the top bit makes the words sort as Ints the way they do unsigned.
    entry.word = Int.wrap(word_at(record_at(bytes, entry.at), depth) ^ (1 << 63))
  }
}

fn sort_ties(edit entries: [Entry], bytes: [u8], depth: Size) {
  var start = 0
  while start < entries.size {
    var end = start + 1
    while end < entries.size and entries[end].word == entries[start].word { end += 1 }
    if end - start > 1 { sort_from(edit entries[start..end], bytes, depth) }
    start = end
  }
}

// Divides sorted entries into parts of about `part_size`, without dividing a set of ties.
fn part_bounds(entries: [Entry]) -> List<Int> {
  var bounds: List<Int> = [0], end = 0
  while end < entries.size {
    word = entries[min(end + part_size, entries.size) - 1].word
    end = entries.partition_point(entry => entry.word <= word)
    bounds.push(end)
  }

  bounds
}
