// A block is byte strings packed end to end, each after its size. They have the same form in memory
// and in a scratch file, so they move between the two with one copy.
import ./buffer { Buffer, vector_size }

// A header is the size in one byte, or else this mark and four more.
pub const long_mark = 255
pub const max_header_size = 5

pub inline fn header_size(size: Int) -> Size {
  if size < long_mark { 1 } else { max_header_size }
}

// Returns the offset and the size of the record whose header is at offset `at`.
pub inline fn span_at(bytes: [u8], at: Size) -> (Size, u32) {
  claim result.0 == start_at(bytes, at) and result.0 + result.1 == end_at(bytes, at)

  if bytes[at] < long_mark { return (at + 1, bytes[at]) }
  (at + max_header_size, bytes.load_le32(at + 1))
}

pub inline fn record_at(bytes: [u8], at: Size) -> [u8] {
  claim result == string_at(bytes, at) and end_at(bytes, at) <= bytes.size

  (start, size) = span_at(bytes, at)
  bytes[start..start + size]
}

// Returns the size of the record whose header is at offset `at`, counting that header.
pub inline fn size_at(bytes: [u8], at: Size) -> Size {
  (start, size) = span_at(bytes, at)
  start + size - at
}

pub inline fn has_whole_record(bytes: [u8]) -> Bool {
  bytes.first() is some(first)
    and header_size(first) <= bytes.size
    and size_at(bytes, 0) <= bytes.size
}

// Adds the record that `write` fills in, which may spill up to a vector past its size.
pub inline fn add_with(edit records: Buffer, size: Size, write: fn(edit [u8])) {
  (at, start) = (records.size, header_size(size))
  records.make_room(start + size)
  edit out = records.bytes[at..at + start + size + vector_size]
  out[0] = u8(min(size, long_mark))
  if size >= long_mark { out.store_le32(1, u32(size)) }
  write(edit out[start..])
  records.size = at + start + size
}

pub fn add_record(edit records: Buffer, record: [u8]) {
  add_with(edit records, record.size, (edit out) => out[..record.size].copy_from(record))
}

// Returns 8 bytes from offset `at`, padded with zeros, as a number that sorts as they do.
pub inline fn word_at(record: [u8], at: Size) -> u64 {
  claim result == word_of(record, at)

  if at + 8 <= record.size { return record.load_be64(at) }
  if at < record.size { record[at..].load_le64_padded().swap_bytes() } else { 0 }
}

// The rest of this file says the same for proofs.

// Bytes past the end count as zeros.
pub spec fn byte_of(bytes: [u8], at: Int) -> u8 {
  if 0 <= at < bytes.size { bytes[at] } else { 0 }
}

pub spec fn start_at(bytes: [u8], at: Int) -> Int {
  at + if byte_of(bytes, at) < long_mark { 1 } else { 5 }
}

pub spec fn end_at(bytes: [u8], at: Int) -> Int {
  first = byte_of(bytes, at)
  is_long = first == long_mark and 0 <= at and at + 5 <= bytes.size
  start_at(bytes, at) + if is_long { Int(bytes.load_le32(at + 1)) } else { Int(first) }
}

// The record whose header is at offset `at`.
pub spec fn string_at(bytes: [u8], at: Int) -> [u8] {
  if 0 <= at and end_at(bytes, at) <= bytes.size {
    bytes[start_at(bytes, at)..end_at(bytes, at)]
  } else {
    []
  }
}

pub spec fn word_of(record: [u8], at: Int) -> u64 {
  (u64(byte_of(record, at)) << 56)
    | (u64(byte_of(record, at + 1)) << 48)
    | (u64(byte_of(record, at + 2)) << 40)
    | (u64(byte_of(record, at + 3)) << 32)
    | (u64(byte_of(record, at + 4)) << 24)
    | (u64(byte_of(record, at + 5)) << 16)
    | (u64(byte_of(record, at + 6)) << 8)
    | u64(byte_of(record, at + 7))
}

pub spec fn agree(a: [u8], b: [u8], depth: Int) -> Bool {
  every at in 0..depth { byte_of(a, at) == byte_of(b, at) }
}

pub proof fn word_has_bytes(record: [u8], at: Int, k: Int) {
  require 0 <= k < 8
  claim u8.wrap(word_of(record, at) >> (56 - 8 * k)) == byte_of(record, at + k)
}

// Where two records agree so far, the one with the lower word comes first.
pub proof fn lower_word_sorts_first(a: [u8], b: [u8], depth: Int) {
  require depth >= 0, agree(a, b, depth), word_of(a, depth) < word_of(b, depth)
  claim a.less(b)

  prove any k in 0..8 {
    agree(a, b, depth + k) and byte_of(a, depth + k) < byte_of(b, depth + k)
  }
}
