// Gets an export's rows to rejected.csv. A row's line number isn't known until every earlier
// section has been read, so each lane stashes its rows in a scratch file, and they're renumbered
// later.
import cores
import io
import ./buffer { Buffer }
import ./drafts { Drafts }
import ./payment { Side }
import ./pieces { LineTooLong, Lines, Range }
import ./rows
import ./syncing

// A lane's file of rows. Those of the section that it's reading are from `start` up to `end`.
pub type Stash { file: read io.File, start: Size = 0, end: Size = 0 }

pub fn Stash.new(file: io.File) -> Stash { Stash { file } }

pub fn Stash.add(edit self, text: [u8]) {
  if text.is_empty() { return }
  @file.write_at(@end, text)
  @end += text.size
}

// Returns where the section's rows are.
pub fn Stash.end_section(edit self) -> Range {
  Range { start: replace(edit @start, @end), end: @end }
}

// One section's rows, in a lane's file. `line_offset` turns their numbers into line numbers.
pub data Stashed { lane: Size, range: Range, line_offset: Size }

// Writes the sections' rows in the order that they're given. `files` has each lane's.
pub fn write(sections: [Stashed], files: [io.File], side: Side, piece_bytes: Size, drafts: Drafts) {
  var unwritten = Deque<Stashed>()
  for section in sections {
    if section.range.size() > 0 { unwritten.push_back(section) }
  }

  if unwritten.is_empty() { return }
  _ = cores.fold_stream(
    unwritten,
    (edit left) => next_piece(edit left, files, piece_bytes),
    :in_order,
    (),
    ((piece, line_offset)) => {
      syncing.let_run()
      rows.renumbered(piece.filled(), side.name.size + 1, line_offset)
    },
    (_, text) => drafts.add(:rejected, text),
  )
}

// Returns some whole rows of the first section that's left, and its line offset.
fn next_piece(edit left: Deque<Stashed>, files: [io.File], piece_bytes: Size) -> (Buffer, Size)? {
  next = try left.pop_front()
  limits = pieces.Limits { piece_bytes, max_line_bytes: max(next.range.size(), piece_bytes) }
  var unread = Lines { file: files[next.lane], range: next.range, limits }, piece = Buffer.new()
  _ = unread.read_piece(edit piece) catch LineTooLong(_) { panic("a row fits its range") }
  if unread.range.size() > 0 { left.push_front(Stashed { ..next, range: unread.range }) }
  (piece, next.line_offset)
}
