// Opens an export and checks its header, so that any part of it can then be read.
import io
import ./buffer { Buffer }
import ./lines { Layout }
import ./payment { Payment, Side }
import ./pieces { LineTooLong, Lines, Range }

pub data BadExport { side: Side, problem: Problem }
pub type Problem = bad_header(lines.BadHeader) | line_too_long(Size)

BadExport is Shown {
  fn text(self) -> LogLine {
    match @problem {
      :bad_header(reason) => "the {@side} file: {reason}"
      :line_too_long(line) => "the {@side} file: line {line} is too long for this --memory"
    }
  }
}

fn read_header(edit reader: io.Reader, side: Side, limits: pieces.Limits) -> Layout {
  header = pieces.take_line(edit reader, limits.max_line_bytes) catch LineTooLong(_) {
    fail BadExport { side, problem: :line_too_long(1) }
  }

  Layout.of(pieces.cut_line(header).0) catch reason {
    fail BadExport { side, problem: :bad_header(reason) }
  }
}

// Fails if the export is missing or has a bad header. It skips a pipe, which can only be read once.
pub fn check_header(path: Path, side: Side, limits: pieces.Limits) {
  if io.stat(path) is some(found) and found.kind is not :file | :folder { return }
  var reader = io.reader(path)
  _ = read_header(edit reader, side, limits)
}

// An export that can be read at any offset. `body` is its lines after the header, and `stat`
// is from before any of it was read.
pub type Export {
  pub readonly side: Side,
  file: io.File,
  stat: io.Stat,
  body: Range,
  pub readonly layout: Layout,
  pub readonly limits: pieces.Limits,
}

// A pipe is copied to a scratch file in `folder`.
pub fn open(path: Path, side: Side, limits: pieces.Limits, folder: io.Folder) -> Export {
  file = io.open(path)
  stat = file.stat()
  var reader = file.reader()
  layout = read_header(edit reader, side, limits)
  if reader.size() is some(end) {
    body = Range { start: reader.position(), end }
    return Export { side, file, stat, body, layout, limits }
  }

  copied = pieces.copy_to_disk(edit reader, folder, limits.max_line_bytes)
  body = Range { start: 0, end: copied.size() }
  Export { side, stat: copied.stat(), file: copied, body, layout, limits }
}

pub fn Export.size(self) -> Size { @body.size() }

// Lines from two versions of an export would still balance, and so would only some of its lines.
pub fn Export.check_unchanged(self) {
  if @file.stat() != @stat { fail @file.error(:changed) }
}

// Returns the lines that begin from `start` up to `end` bytes into the body.
pub fn Export.part(self, start: Size, end: Size, edit spare: Buffer) -> Lines {
  from self

  Lines { file: @file, range: @body, limits: @limits }.part(start, end, edit spare)
}

// Visits the payments in about `size` bytes from offset `at` into the body. That's at least one
// line, however long. Bad lines are skipped, and are reported when the whole export is read.
pub fn Export.each_payment(self, at: Size, size: Size, edit piece: Buffer, visit: fn(Payment)) {
  start = @part(0, at, edit piece).range.size()
  var part = @part(start, start + size, edit piece)
  while (part.read_piece(edit piece) catch LineTooLong(_) { return }) {
    for line in piece.filled().lines() {
      visit(@layout.read(line, 0) catch _ { continue })
    }
  }
}
