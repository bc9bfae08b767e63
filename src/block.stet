// Byte strings packed end to end, each after its size. They have the same form in memory and in a
// scratch file, so they move between the two with one copy.
import ./buffer { Buffer }

pub const header_size = 4

pub type Block {
  pub readonly bytes: List<u8> = [],
  pub readonly count: Size = 0,
  pub readonly longest: Size = 0,
}

// It has room for `capacity` bytes before it has to grow.
pub fn Block.new(capacity: Size = 0) -> Block {
  var bytes = List<u8>()
  bytes.reserve_exact(capacity)
  Block { bytes }
}

// Returns the record whose header is at offset `at`.
pub inline fn record_at(bytes: [u8], at: Size) -> [u8] {
  start = at + header_size
  bytes[start..start + Int(bytes.load_le32(at))]
}

// Returns the size of the record whose header is at offset `at`, counting that header.
pub inline fn size_at(bytes: [u8], at: Size) -> Size { header_size + Int(bytes.load_le32(at)) }

pub fn add_record(edit records: Buffer, record: [u8]) {
  records.add(u32(record.size).le_bytes())
  records.add(record)
}

// Returns 8 bytes from offset `at`, padded with zeros, as a number that sorts as they do.
pub inline fn word_at(record: [u8], at: Size) -> u64 {
  if at + 8 <= record.size { return record.load_be64(at) }
  if at < record.size { record[at..].load_le64_padded().swap_bytes() } else { 0 }
}

pub inline fn Block.add(edit self, record: [u8]) { @add_with((edit out) => out.extend(record)) }

// Adds the record that `write` appends to the list.
pub inline fn Block.add_with(edit self, write: fn(edit List<u8>)) {
  at = @bytes.size
  @bytes.put_le32(0)
  write(edit @bytes)
  size = @bytes.size - at - header_size
  @bytes.store_le32(at, u32(size))
  @longest = max(@longest, size)
  @count += 1
}

pub fn Block.add_all(edit self, other: Block) {
  @bytes.extend(other.bytes)
  @count += other.count
  @longest = max(@longest, other.longest)
}

pub fn Block.clear(edit self) {
  @bytes.clear()
  @count = 0
  @longest = 0
}
