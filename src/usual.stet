// A quick reader for the lines that are ordinary payments. Where it gives up, the general reader in
// lines.stet decides, so this never has to say what's wrong with a line.
import masks
import ./buffer { Padded, vector_size }
import ./decimal
import ./lines { Column, Layout }
import ./payment { Currency, Money }
import ./records { Fields }
import ./stamps

// It takes lines whose offsets fit in 16 bits, and whose cells' numbers fit in 8. With this many
// bytes to read from, few of them need a bounds check.
pub const reach = (1 << 16) + 2 * vector_size

// `cells` says which cell holds each column. Cell n of the line that was split last is from
// `starts[n]` up to just before `starts[n + 1]`.
pub type QuickReader {
  cell_count: u8 = 0,
  cells: [u8; 5] = [0; 5],
  starts: [u16; 256 + vector_size] = [0; 256 + vector_size],
}

pub fn QuickReader.new(layout: Layout) -> QuickReader {
  // No line has 0 cells, so with too many it gives up on them all.
  var reader = QuickReader { cell_count: u8.of(layout.columns.size) else return QuickReader {} }
  for index, held in layout.columns {
    if held is some(column) { reader.cells[Int(column)] = u8(index) }
  }

  reader
}

// `size` is the line's, with its ending.
pub data Found { fields: Fields, size: Size }

// Reads the line that `bytes` begins with, if it has no quotes. It has to end with LF.
pub inline fn QuickReader.read_plain(edit self, bytes: [u8], place: Size) -> Found? {
  from bytes

  size = try @split_plain(bytes[..reach])
  Found { fields: try @fields(bytes[..reach], place, false), size }
}

// This is slower, but allows quotes.
pub inline fn QuickReader.read_quoted(edit self, bytes: [u8], place: Size) -> Found? {
  from bytes

  size = try @split_quoted(bytes)
  Found { fields: try @fields(bytes[..reach], place, true), size }
}

inline fn QuickReader.fields(self, bytes: [u8], place: Size, is_quoted: Bool) -> Fields? {
  from bytes

  var time_text = @cell(bytes, :time, is_quoted)
  time = try stamps.parse(time_text.text())
  if time_text.size == stamps.short_size { time_text.size = 0 }
  amount = @cell(bytes, :amount, is_quoted)
  cents = try decimal.parse_cents(amount.bytes, amount.size)
  money = Money { currency: try parse_currency(@cell(bytes, :currency, is_quoted)), cents }
  reference = @cell(bytes, :reference, is_quoted)
  merchant = @cell(bytes, :merchant, is_quoted)
  if merchant.size == 0 { return none }
  Fields { reference, merchant, money, time, time_text, place, needs_quotes: is_quoted }
}

// Splits a line that has no quotes or control characters, and returns its size.
inline fn QuickReader.split_plain(edit self, bytes: [u8]) -> Size? {
  var count: u8 = 1
  for at in 0..(1 << 16) - vector_size by vector_size {
    window = bytes[at..at + vector_size]
    bytes.prefetch(at + 8 * vector_size)
    stops = masks.bitmask_x64(k => window[k] < ' ') | masks.bitmask_x64(k => window[k] == '"')
    var commas = masks.bitmask_x64(k => window[k] == ',') & (stops ^ (stops -% 1))
    total = Int(count) + commas.count_ones()
    if total > @cell_count { return none }

    // Writing a few too many saves a branch that can't be predicted.
    edit starts = @starts[count..Int(count) + vector_size]
    note_commas(edit starts[..2], edit commas, at)
    if commas != 0 {
      note_commas(edit starts[2..8], edit commas, at)
      if commas != 0 {
        note_commas(edit starts[8..8 + commas.count_ones()], edit commas, at)
      }
    }

    count = u8(total)
    if stops != 0 {
      end = at + stops.trailing_zeros()
      if count < @cell_count { return none }
      @starts[count] = u16(end + 1)
      if bytes[end] == '\n' { return end + 1 }
      return if bytes[end] == '\r' and bytes[end + 1] == '\n' { end + 2 } else { none }
    }
  }

  none
}

// Takes a comma from the mask of the window at offset `at`, for each of `starts`.
inline fn note_commas(edit starts: [u16], edit commas: u64, at: Int) {
  for edit start in starts {
    start = u16(at + 1 + commas.trailing_zeros())
    commas = masks.clear_first_set_bit(commas)
  }
}

inline fn QuickReader.split_quoted(edit self, bytes: [u8]) -> Size? {
  (whole, _) = bytes.cut('\n')
  line = whole.strip_suffix("\r") else whole
  if line.has(0) { return none }
  var at = 0
  for cell in 1..=Int(@cell_count) {
    if at > line.size { return none }
    at = (try lines.cell_at(line, at)).1 + 1
    @starts[cell] = try u16.of(at)
  }

  if at > line.size { whole.size + 1 } else { none }
}

inline fn QuickReader.cell(self, bytes: [u8], column: Column, may_be_quoted: Bool) -> Padded {
  from bytes

  index = Int(@cells[Int(column)])
  (next, start) = (Int(@starts[index + 1]), Int(@starts[index]))
  if may_be_quoted and bytes[start] == '"' {
    return Padded { bytes: bytes[start + 1..], size: next - start - 3 }
  }

  Padded { bytes: bytes[start..], size: next - start - 1 }
}

inline fn parse_currency(cell: Padded) -> Currency? {
  capitals = cell.bytes.load_le32(0) & 0xdf_dfdf

  // The first sum sets the top bit of a byte from A on, and the second that of one after Z.
  letters = (capitals + 0x3f_3f3f) & ~(capitals + 0x25_2525) & ~capitals & 0x80_8080
  if cell.size == 3 and letters == 0x80_8080 { capitals } else { none }
}
