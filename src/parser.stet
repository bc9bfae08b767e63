// Turns an export's lines into what a run keeps of them. A payment becomes a record, and a rejected
// line becomes a row of rejected.csv and perhaps a mention.
import ./buffer { Buffer }
import ./lines { Layout, Rejection }
import ./mentions
import ./payment { Side }
import ./pieces
import ./records { Fields }
import ./rows { Rows }
import ./spools { Spool }
import ./usual { QuickReader }

// Its owner empties the first four fields between calls.
pub type Parser {
  pub by_reference: Buffer,
  pub by_amount: Buffer,  // payments with no reference
  pub mentions: Spool,
  pub rows: Rows,  // the rejected lines, and a count of every line as input
  pub readonly longest_line: Size = 0,
  quick: QuickReader,
  section_start: Size = 0,  // the place of the section's first line
  place: Size = 0,          // the place of the next line
}

pub fn Parser.new(layout: Layout, take spool: Spool) -> Parser {
  Parser {
    by_reference: Buffer.new(),
    by_amount: Buffer.new(),
    mentions: spool,
    rows: Rows.new(),
    quick: QuickReader.new(layout),
  }
}

// A rejected line's row is numbered from 0 within its section.
pub fn Parser.start_section(edit self, place: Size) { (@section_start, @place) = (place, place) }

pub fn Parser.lines_in_section(self) -> Size { @place - @section_start }

// So few lines' records are still in the cache when they're dealt.
const lines_at_once = 512

// Parses some lines from offset `start`, and returns where it stopped.
pub simd fn Parser.add_lines(
  edit self,
  piece: Buffer,
  start: Size,
  side: Side,
  layout: Layout,
) -> Size {
  var at = start, place = @place, longest = @longest_line
  last_place = place + lines_at_once
  while at < piece.size and place < last_place {
    size = if @quick.read_plain(piece.bytes[at..], place) is some(found) {
      @add_payment(found.fields, side)
      found.size
    } else {
      @add_unusual(piece.bytes[at..], place, side, layout)
    }

    (at, place, longest) = (at + size, place + 1, max(longest, size))
  }

  (@place, @longest_line) = (place, longest)
  at
}

// Parses the line that `bytes` begins with, and returns its size.
simd fn Parser.add_unusual(
  edit self,
  bytes: [u8],
  place: Size,
  side: Side,
  layout: Layout,
) -> Size {
  if @quick.read_quoted(bytes, place) is some(found) {
    @add_payment(found.fields, side)
    return found.size
  }

  (line, rest) = pieces.cut_line(bytes)
  @add_payment(Fields.of(layout.read(line, place)), side) catch Rejection(rejection) {
    @rows.postings.count_input(side, rejection.money)
    @rows.add_rejected(side, place - @section_start, line, rejection)
    if mentions.can_match(rejection.reference) {
      mentions.encode(rejection.reference, place, edit @mentions.records)
    }
  }

  bytes.size - rest.size
}

inline fn Parser.add_payment(edit self, fields: Fields, side: Side) {
  // A record only reads back, and sorts by its key, if its names have no NUL.
  proved require records.has_no_nul(fields)

  @rows.postings.count_read(side, fields.money, fields.place)
  if fields.reference.size == 0 {
    records.encode(fields, :by_amount, edit @by_amount)
  } else {
    records.encode(fields, :by_reference, edit @by_reference)
  }
}
