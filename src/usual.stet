// A quick reader for the lines that are ordinary payments. Where it gives up, the general reader in
// lines.stet decides, so this never has to say what's wrong with a line.
part proofs/usual

import masks
import ./buffer { Padded, vector_size }
import ./decimal
import ./lines { Column, Layout, cell_start }
import ./payment { Currency, Money }
import ./records { Fields }
import ./stamps

// It takes lines whose offsets fit in 16 bits, and whose cells' numbers fit in 8. With this many
// bytes to read from, few of them need a bounds check.
pub const reach = (1 << 16) + 2 * vector_size

// `cells` says which cell holds each column. Cell n of the line that was split last is from
// `starts[n]` up to just before `starts[n + 1]`.
pub type QuickReader {
  cell_count: u8 = 0,
  cells: [u8; 5] = [0; 5],
  starts: [u16; 256 + vector_size] = [0; 256 + vector_size],
  layout: ProofOnly<Layout>,
}
  claim @starts[0] == 0
  claim @cell_count == 0
    or (@cell_count == @layout.columns.size
      and every column: Column { @cells[Int(column)] == @layout.index_of(column) })

pub fn QuickReader.new(layout: Layout) -> QuickReader {
  claim result.layout == layout

  // No line has 0 cells, so with too many it gives up on them all.
  cell_count = u8.of(layout.columns.size) else return QuickReader { layout: proof_only(layout) }
  var cells = [u8(0); 5]
  for index, held in layout.columns {
    invariant every column: Column {
      layout.index_of(column) >= index or cells[Int(column)] == layout.index_of(column)
    }

    if held is some(column) { cells[Int(column)] = u8(index) }
  }

  QuickReader { cell_count, cells, layout: proof_only(layout) }
}

// `size` is the line's, with its ending.
pub data Found { fields: Fields, size: Size }

// Reads the line that `bytes` begins with, if it has no quotes. It has to end with LF.
pub inline fn QuickReader.read_plain(edit self, bytes: [u8], place: Size) -> Found? {
  from bytes
  claim @layout == old @layout
  claim if result is some(found) {
    found.size == whole_line_in(bytes).size + 1
      and found.fields.place == place
      and is_read_rightly(@layout, line_in(bytes), found.fields)
  }

  size = try @split_plain(bytes[..reach])
  Found { fields: try @fields(bytes[..reach], proof_only(line_in(bytes)), place, false), size }
}

// This is slower, but allows quotes.
pub inline fn QuickReader.read_quoted(edit self, bytes: [u8], place: Size) -> Found? {
  from bytes
  claim @layout == old @layout
  claim if result is some(found) {
    found.size == whole_line_in(bytes).size + 1
      and found.fields.place == place
      and is_read_rightly(@layout, line_in(bytes), found.fields)
  }

  size = try @split_quoted(bytes)
  Found { fields: try @fields(bytes[..reach], proof_only(line_in(bytes)), place, true), size }
}

inline fn QuickReader.fields(
  self,
  bytes: [u8],
  line: ProofOnly<List<u8>>,
  place: Size,
  is_quoted: Bool,
) -> Fields? {
  from bytes
  proved require @has_split(bytes, line, is_quoted)
  claim if result is some(fields) {
    fields.place == place and is_read_rightly(@layout, line, fields)
  }

  var time_text = @cell(bytes, line, :time, is_quoted)
  time = try stamps.parse(time_text.text())
  if time_text.size == stamps.short_size { time_text.size = 0 }
  amount = @cell(bytes, line, :amount, is_quoted)
  cents = try decimal.parse_cents(amount.bytes, amount.size)
  money = Money { currency: try parse_currency(@cell(bytes, line, :currency, is_quoted)), cents }
  reference = @cell(bytes, line, :reference, is_quoted)
  merchant = @cell(bytes, line, :merchant, is_quoted)
  if merchant.size == 0 { return none }
  Fields { reference, merchant, money, time, time_text, place, needs_quotes: is_quoted }
}

// Splits a line that has no quotes or control characters, and returns its size.
inline fn QuickReader.split_plain(edit self, bytes: [u8]) -> Size? {
  claim @layout == old @layout
  claim if result is some(size) {
    size == whole_line_in(bytes).size + 1
      and size <= bytes.size
      and @has_split(bytes, line_in(bytes), false)
  }

  var count: u8 = 1
  for at in 0..(1 << 16) - vector_size by vector_size {
    invariant are_plain(bytes, at) and are_commas(bytes, @starts, count, at)

    window = bytes[at..at + vector_size]
    bytes.prefetch(at + 8 * vector_size)
    stops = masks.bitmask_x64(k => window[k] < ' ') | masks.bitmask_x64(k => window[k] == '"')
    commas = masks.bitmask_x64(k => window[k] == ',') & (stops ^ (stops -% 1))
    total = Int(count) + commas.count_ones()
    if total > @cell_count { return none }

    spec before = @starts
    note_window(edit @starts[count..Int(count) + vector_size], commas, at)
    proof window_is_split(bytes, before, @starts, count, at, stops, commas)
    count = u8(total)
    if stops != 0 {
      end = at + stops.trailing_zeros()
      if count < @cell_count { return none }
      spec noted = @starts
      @starts[count] = u16(end + 1)
      proof plain_line_is_split(bytes, noted, @starts, count, end)
      if bytes[end] == '\n' { return end + 1 }
      return if bytes[end] == '\r' and bytes[end + 1] == '\n' { end + 2 } else { none }
    }
  }

  none
}

// Notes where a cell starts after each comma in the mask of the window at offset `at`.
inline fn note_window(edit starts: [u16], mask: u64, at: Int) {
  claim are_noted(starts, 0, mask.count_ones(), mask, at)

  // Writing a few too many saves a branch that can't be predicted.
  var commas = mask
  note_commas(edit starts[..2], edit commas, at)
  proof bits_are_dropped(mask, 2)
  if commas != 0 {
    note_commas(edit starts[2..8], edit commas, at)
    proof drops_add_up(mask, 2)
    proof bits_are_dropped(mask, 8)
    if commas != 0 {
      spec earlier = starts
      note_commas(edit starts[8..8 + commas.count_ones()], edit commas, at)
      proof drops_add_up(mask, 8)
      prove every i in 0..8 { starts[i] == earlier[i] }
    }
  }
}

// Takes a comma from the mask, for each of `starts`.
inline fn note_commas(edit starts: [u16], edit commas: u64, at: Int) {
  claim are_noted(starts, 0, starts.size, old commas, at)
  claim commas == without_bits(old commas, starts.size)

  for index, edit start in starts {
    invariant commas == without_bits(old commas, index)
      and are_noted(starts, 0, index, old commas, at)

    start = u16(at + 1 + commas.trailing_zeros())
    commas = masks.clear_first_set_bit(commas)
  }
}

inline fn QuickReader.split_quoted(edit self, bytes: [u8]) -> Size? {
  claim @layout == old @layout
  claim if result is some(size) {
    size == whole_line_in(bytes).size + 1 and @has_split(bytes, line_in(bytes), true)
  }

  (whole, _) = bytes.cut('\n')
  line = whole.strip_suffix("\r") else whole
  if line.has(0) { return none }
  var at = 0
  for cell in 1..Int(@cell_count) + 1 {
    invariant at == cell_start(line, cell - 1) and at <= line.size + 1
    invariant every index in 0..cell { @starts[index] == cell_start(line, index) }

    if at > line.size { return none }
    at = (try lines.cell_at(line, at)).1 + 1
    @starts[cell] = try u16.of(at)
  }

  if at > line.size { whole.size + 1 } else { none }
}

inline fn QuickReader.cell(
  self,
  bytes: [u8],
  line: ProofOnly<List<u8>>,
  column: Column,
  may_be_quoted: Bool,
) -> Padded {
  from bytes
  proved require @has_split(bytes, line, may_be_quoted)
  claim result.size <= result.bytes.size and result.string() == @layout.cell(line, column)
  claim not result.string().has(0)

  index = Int(@cells[Int(column)])
  proof lines.cell_starts_rise(line, index + 1, @cell_count)
  (next, start) = (Int(@starts[index + 1]), Int(@starts[index]))
  if may_be_quoted and bytes[start] == '"' {
    return Padded { bytes: bytes[start + 1..], size: next - start - 3 }
  }

  Padded { bytes: bytes[start..], size: next - start - 1 }
}

inline fn parse_currency(cell: Padded) -> Currency? {
  claim if result is some(currency) {
    lines.is_currency(cell.string()) and currency == lines.currency_in(cell.string())
  }

  capitals = cell.bytes.load_le32(0) & 0xdf_dfdf

  // The first sum sets the top bit of a byte from A on, and the second that of one after Z.
  letters = (capitals + 0x3f_3f3f) & ~(capitals + 0x25_2525) & ~capitals & 0x80_8080
  if cell.size == 3 and letters == 0x80_8080 { capitals } else { none }
}
