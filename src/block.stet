// A block is byte strings packed end to end, each after its size. They have the same form in memory
// and in a scratch file, so they move between the two with one copy.
import ./buffer { Buffer, vector_size }

// A header is the size in one byte, or else this mark and four more.
pub const long_mark = 255
pub const max_header_size = 5

pub inline fn header_size(size: Int) -> Size {
  if size < long_mark { 1 } else { max_header_size }
}

// Returns the offset and the size of the record whose header is at offset `at`.
pub inline fn span_at(bytes: [u8], at: Size) -> (Size, u32) {
  if bytes[at] < long_mark { return (at + 1, bytes[at]) }
  (at + max_header_size, bytes.load_le32(at + 1))
}

pub inline fn record_at(bytes: [u8], at: Size) -> [u8] {
  (start, size) = span_at(bytes, at)
  bytes[start..start + size]
}

// Returns the size of the record whose header is at offset `at`, counting that header.
pub inline fn size_at(bytes: [u8], at: Size) -> Size {
  (start, size) = span_at(bytes, at)
  start + size - at
}

pub inline fn has_whole_record(bytes: [u8]) -> Bool {
  bytes.first() is some(first)
    and header_size(first) <= bytes.size
    and size_at(bytes, 0) <= bytes.size
}

// Adds the record that `write` fills in, which may spill up to a vector past its size.
pub inline fn add_with(edit records: Buffer, size: Size, write: fn(edit [u8])) {
  (at, start) = (records.size, header_size(size))
  records.make_room(start + size)
  edit out = records.bytes[at..at + start + size + vector_size]
  out[0] = u8(min(size, long_mark))
  if size >= long_mark { out.store_le32(1, u32(size)) }
  write(edit out[start..])
  records.size = at + start + size
}

pub fn add_record(edit records: Buffer, record: [u8]) {
  add_with(edit records, record.size, (edit out) => out[..record.size].copy_from(record))
}

// Returns 8 bytes from offset `at`, padded with zeros, as a number that sorts as they do.
pub inline fn word_at(record: [u8], at: Size) -> u64 {
  if at + 8 <= record.size { return record.load_be64(at) }
  if at < record.size { record[at..].load_le64_padded().swap_bytes() } else { 0 }
}
