// Reads an export and sorts its payments by reference. One core at a time cuts the file into pieces
// of whole lines, and all of them parse those.
import cores
import io
import ./block { Block, header_size }
import ./budget { Budget }
import ./lines { Layout, Rejection }
import ./payment { Side }
import ./records
import ./results { Results }
import ./rows { Rows }
import ./sorter { Sorted, Sorter }
import ./totals { Totals }

pub type BadExport { side: Side, problem: Problem }
type Problem = bad_header(lines.BadHeader) | line_too_long(Size)

BadExport is Shown {
  fn text(self) -> LogLine {
    match @problem {
      :bad_header(reason) => "the {@side} file: {reason}"
      :line_too_long(line) => "the {@side} file: line {line} is too long for this --memory"
    }
  }
}

// A shorter line is never a payment, but it still takes about this much as a rejected row.
const min_line_cost = 32

type LineSource { side: Side, reader: io.Reader, budget: Budget, next_line: Size = 1 }
data Piece { first_line: Size, bytes: List<u8> }

// Returns up to `max_lines` whole lines, or none at the end of the file.
fn LineSource.next_piece(edit self, max_lines: Size) -> Piece? {
  if @reader.fill(@budget.piece_bytes) == 0 { return none }
  window = @reader.buffered().first_items(@budget.piece_bytes)
  var size = 0, count = 0
  while count < max_lines and window[size..].find('\n') is some(at) {
    size += at + 1
    count += 1
  }

  if count == 0 { (size, count) = (@size_of_next_line(), 1) }
  piece = Piece { first_line: @next_line, bytes: copy @reader.buffered()[..size] }
  @reader.skip(size)
  @next_line += count
  piece
}

// Buffers a line that's longer than a piece, or is the last and has no ending.
fn LineSource.size_of_next_line(edit self) -> Size {
  var wanted = @budget.piece_bytes
  loop {
    available = @reader.fill(wanted)
    end = @reader.buffered().find('\n')
    size = if end is some(at) { at + 1 } else { available }
    if size > @budget.max_line_bytes {
      fail BadExport { side: @side, problem: :line_too_long(@next_line) }
    }

    if end is not none or available < wanted { return size }
    wanted = available + @budget.piece_bytes
  }
}

// Splits off the first line, and drops its LF or CR LF.
inline fn first_line(bytes: [u8]) -> ([u8], [u8]) {
  (line, rest) = bytes.cut('\n')
  (line.strip_suffix("\r") else line, rest else bytes[..0])
}

// An export whose header has been read.
pub type Export { source: LineSource, layout: Layout }

pub fn Export.open(path: Path, side: Side, budget: Budget) -> Export {
  var source = LineSource { side, reader: io.reader(path), budget }
  header = source.next_piece(1) else Piece { first_line: 1, bytes: [] }
  layout = Layout.of(first_line(header.bytes).0) catch reason {
    fail BadExport { side, problem: :bad_header(reason) }
  }

  Export { source, layout }
}

// `rows` has the rejected lines, and counts every line as input.
data Parsed { payments: Block, rows: Rows }

fn parse(piece: Piece, side: Side, layout: Layout) -> Parsed {
  var parsed = Parsed { payments: Block.new(piece.bytes.size * 3 / 2), rows: Rows.new() }
  var rest = piece.bytes[..], number = piece.first_line
  while not rest.is_empty() {
    (line, after) = first_line(rest)
    parsed.add_line(line, number, side, layout)
    rest = after
    number += 1
  }

  parsed
}

inline fn Parsed.add_line(edit self, line: [u8], number: Size, side: Side, layout: Layout) {
  payment = layout.read(line, number) catch Rejection(rejection) {
    @rows.postings.count_input(side, rejection.money)
    @rows.add_rejected(side, number, line, rejection)
    return
  }

  @rows.postings.count_input(side, payment.money)
  @payments.add_with((edit out) => records.encode(payment, :by_reference, edit out))
}

// Gives pieces until they'd about fill a sorter's batch.
type Lap { source: LineSource, room: Int }

fn Lap.next_piece(edit self) -> Piece? {
  if @room <= 0 { return none }
  piece = try @source.next_piece(@source.budget.piece_bytes.ceil_div(min_line_cost))
  count = @source.next_line - piece.first_line
  @room -= sorter.memory_to_sort(
    piece.bytes.size + count * (header_size + records.max_growth),
    count,
  )
  piece
}

type Collected { payments: Sorter, sums: Totals }

// Writes the rejected lines to `results`, and counts all the lines in `sums`.
pub fn Export.sort(take self, scratch: Path, results: Results, edit sums: Totals) -> Sorted {
  (side, limits, layout) = (@source.side, @source.budget.sorting, take @layout)
  var lap = Lap { source: take @source, room: 0 }
  var collected = Collected {
    payments: Sorter.new(scratch, limits),
    sums: replace(edit sums, Totals.new()),
  }

  // A lap that ends with room left has reached the end of the file.
  while lap.room <= 0 {
    lap.room = limits.lap_bytes()
    (collected, lap) = cores.fold_stream(
      lap,
      Lap.next_piece,
      :in_order,
      collected,
      piece => parse(piece, side, layout),
      (edit sink, take parsed) => {
        results.write(parsed.rows)
        sink.payments.add(parsed.payments.bytes)
        sink.sums.add_all(parsed.rows.postings)
      },
    )

    collected.payments.spill()
  }

  sums = take collected.sums
  (take collected.payments).finish(scratch)
}
