// Reads any part of a file in pieces of whole lines, so that each core can read a part of its own.
import io
import ./buffer { Buffer }
import ./scratch

pub type LineTooLong {}

pub data Limits {
  piece_bytes: Size,
  max_line_bytes: Size,  // counting the line's ending
} where 0 < piece_bytes <= max_line_bytes

// A range of offsets in a file.
pub data Range { start: Size, end: Size } where start <= end

pub fn Range.size(self) -> Size { @end - @start }

const usual_line_bytes = 256

// Fills `into` with the first line of `range`, or with more than `max_bytes` of one that's longer.
fn read_line(file: io.File, range: Range, max_bytes: Size, edit into: Buffer) {
  into.clear()
  limit = min(range.size(), max_bytes + 1)
  while into.size < limit {
    searched = into.size
    into.add_from(
      file,
      range.start + searched,
      min(max(searched, usual_line_bytes), limit - searched),
    )
    if into.filled()[searched..].find('\n') is some(at) {
      into.size = searched + at + 1
      return
    }
  }
}

// Some whole lines of a file.
pub data Lines { file: read io.File, range: Range, limits: Limits }

// Returns the lines that begin from `start` up to `end` bytes into these. If a line is too long,
// the part that it begins in will fail, and the parts after that mean nothing. It overwrites
// `spare`.
pub fn Lines.part(self, start: Size, end: Size, edit spare: Buffer) -> Lines {
  from self

  first = @line_from(start, edit spare)
  Lines { ..self, range: Range { start: first, end: @line_from(end, edit spare) } }
}

fn Lines.line_from(self, offset: Size, edit spare: Buffer) -> Size {
  if offset == 0 { return @range.start }
  before = min(@range.start + offset - 1, @range.end)
  read_line(@file, Range { start: before, end: @range.end }, @limits.max_line_bytes, edit spare)
  before + spare.size
}

// Replaces `piece` with the next lines, each of which ends with LF. Returns false at the end.
pub fn Lines.read_piece(edit self, edit piece: Buffer) -> Bool {
  piece.clear()
  if @range.size() == 0 { return false }
  piece.add_from(@file, @range.start, min(@limits.piece_bytes, @range.size()))
  if piece.filled().find_last('\n') is some(at) {
    piece.size = at + 1
  } else {
    read_line(@file, @range, @limits.max_line_bytes, edit piece)
    if piece.size > @limits.max_line_bytes { fail LineTooLong {} }
  }

  @range.start += piece.size
  if piece.filled().last() != '\n' { piece.add("\n") }
  true
}

// Splits off the first line, and drops its LF or CR LF.
pub inline fn cut_line(bytes: [u8]) -> ([u8], [u8]) {
  (line, rest) = bytes.cut('\n')
  (line.strip_suffix("\r") else line, rest else bytes[..0])
}

// Takes the next line from a file or a pipe, with its ending if it has one.
pub fn take_line(edit reader: io.Reader, max_bytes: Size) -> List<u8> {
  var searched = 0
  loop {
    available = reader.fill(searched + 1)
    end = reader.buffered()[searched..].find('\n')
    size = if end is some(at) { searched + at + 1 } else { available }
    if size > max_bytes { fail LineTooLong {} }
    if end is not none or available == searched {
      line = copy reader.buffered()[..size]
      reader.skip(size)
      return line
    }

    searched = available
  }
}

// Copies the rest of a pipe to a scratch file. It stops in a line that's too long, which may never
// end, and leaves that to fail when the copy is read.
pub fn copy_to_disk(edit reader: io.Reader, folder: io.Folder, max_line_bytes: Size) -> io.File {
  file = scratch.create(folder)
  var size = 0, line_start = 0
  while size - line_start <= max_line_bytes and reader.fill(1) > 0 {
    count = reader.buffered().size
    file.write_at(size, reader.buffered())
    if reader.buffered().find_last('\n') is some(at) { line_start = size + at + 1 }
    reader.skip(count)
    size += count
  }

  file
}
