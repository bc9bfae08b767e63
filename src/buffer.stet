// Bytes with spare room after them. Short texts can then be copied a whole vector at a time, with
// no regard for where they end, and a file can be read into it without zeroing it first.
import io
import masks

pub const vector_size = 64

// How far past the end it's safe to read or write. A slice of this size holds any short record and
// a vector after it, so an offset that fits in a byte needs no other bounds check.
pub const slack = 256 + 2 * vector_size

// Only the first `size` bytes mean anything.
pub type Buffer { pub bytes: List<u8>, pub size: Size = 0 }

pub fn Buffer.new(room: Size = 0) -> Buffer { Buffer { bytes: List.filled(room + slack, u8(0)) } }

pub inline fn Buffer.filled(self) -> [u8] { @bytes[..@size] }

pub inline fn Buffer.clear(edit self) { @size = 0 }

pub inline fn Buffer.make_room(edit self, more: Size) {
  if @size + more + slack > @bytes.size { @grow(@size + more) }
}

// Zeroed bytes take memory whether or not they're used, so this adds few to spare.
fn Buffer.grow(edit self, room: Int) { @bytes.grow_to(room + room / 16 + slack, 0) }

pub fn Buffer.add(edit self, more: [u8]) {
  @make_room(more.size)
  @bytes[@size..@size + more.size].copy_from(more)
  @size += more.size
}

// Adds `count` bytes from offset `at` of a file.
pub fn Buffer.add_from(edit self, file: io.File, at: Size, count: Size) {
  @make_room(count)
  if file.read_at(at, edit @bytes[@size..@size + count]) < count { fail file.error(:changed) }
  @size += count
}

// The first `size` of `bytes`. With some more after it, a short text is quicker to copy and
// compare.
pub data Padded { bytes: [u8], size: Size }

pub inline fn Padded.of(text: [u8]) -> Padded { Padded { bytes: text, size: text.size } }

pub inline fn Padded.text(self) -> [u8] { @bytes[..@size] }

// The same, for proofs.
pub spec fn Padded.string(self) -> [u8] { @bytes[..min(@size, @bytes.size)] }

// This may change up to a vector of bytes after the copy.
pub inline fn Padded.copy_to(self, edit out: [u8], at: Size) {
  claim @size <= @bytes.size and at + @size <= out.size
  claim out[..at] == (old out)[..at] and out[at..at + @size] == @string()

  if @size <= 32 <= @bytes.size {
    out[at..at + 32].copy_from(@bytes[..32])
  } else {
    out[at..at + @size].copy_from(@text())
  }
}

pub inline fn Padded.equals(self, other: Padded) -> Bool {
  claim result == (@size == other.size and @string() == other.string())

  if @size != other.size { return false }
  if @size >= vector_size or min(@bytes.size, other.bytes.size) < vector_size {
    return @text() == other.text()
  }

  (ours, theirs) = (@bytes[..vector_size], other.bytes[..vector_size])
  masks.bitmask_x64(k => ours[k] != theirs[k]).trailing_zeros() >= @size
}
