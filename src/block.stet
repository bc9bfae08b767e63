// A block is byte strings packed end to end, each after its size. They have the same form in memory
// and in a scratch file, so they move between the two with one copy.
import ./buffer { Buffer }

pub const header_size = 4

// Returns the record whose header is at offset `at`.
pub inline fn record_at(bytes: [u8], at: Size) -> [u8] {
  start = at + header_size
  bytes[start..start + Int(bytes.load_le32(at))]
}

// Returns the size of the record whose header is at offset `at`, counting that header.
pub inline fn size_at(bytes: [u8], at: Size) -> Size { header_size + Int(bytes.load_le32(at)) }

pub fn add_record(edit records: Buffer, record: [u8]) {
  records.add(u32(record.size).le_bytes())
  records.add(record)
}

// Returns 8 bytes from offset `at`, padded with zeros, as a number that sorts as they do.
pub inline fn word_at(record: [u8], at: Size) -> u64 {
  if at + 8 <= record.size { return record.load_be64(at) }
  if at < record.size { record[at..].load_le64_padded().swap_bytes() } else { 0 }
}
