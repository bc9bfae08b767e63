// A quick reader for the lines that are ordinary payments. Where it gives up, the general reader in
// lines.stet decides, so this never has to say what's wrong with a line.
import hint
import masks
import ./buffer { Padded, vector_size }
import ./decimal
import ./lines { Column, Layout }
import ./payment { Currency, Money }
import ./records { Fields }
import ./stamps

// `cells` says which cell holds each column. Cell n of the line that was split last is from
// `starts[n]` up to just before `starts[n + 1]`.
pub type QuickReader { cell_count: u32, cells: [u32; 5], starts: List<u32> }

pub fn QuickReader.new(layout: Layout) -> QuickReader {
  var cells = [u32(0); 5]
  for index, held in layout.columns {
    if held is some(column) { cells[Int(column)] = u32(index) }
  }

  count = layout.columns.size
  QuickReader {
    cell_count: u32(count),
    cells,
    starts: List.filled(count + vector_size + 1, u32(0)),
  }
}

// `size` is the line's, with its ending.
pub data Found { fields: Fields, size: Size }

// Reads the line that `bytes` begins with, which has to end with LF and have slack after it.
pub inline fn QuickReader.read(edit self, bytes: [u8], place: Size) -> Found? {
  from bytes

  var is_quoted = false
  size = @split_plain(bytes) else {
    is_quoted = true
    try @split_quoted(bytes)
  }

  reference = @cell(bytes, :reference, is_quoted)
  merchant = @cell(bytes, :merchant, is_quoted)
  if merchant.size == 0 { return none }
  currency = try parse_currency(@cell(bytes, :currency, is_quoted))
  amount = @cell(bytes, :amount, is_quoted)
  cents = try decimal.parse_cents(amount.bytes, amount.size)
  var time_text = @cell(bytes, :time, is_quoted)
  time = try stamps.parse(time_text.text())
  if time_text.size == stamps.short_size { time_text.size = 0 }
  money = Money { currency, cents }
  fields = Fields { reference, merchant, money, time, time_text, place, needs_quotes: is_quoted }
  Found { fields, size }
}

// Splits a line that has no quotes or control characters, and returns its size.
inline fn QuickReader.split_plain(edit self, bytes: [u8]) -> Size? {
  var at: u32 = 0, count: u32 = 1
  loop {
    window = bytes[at..Int(at) + vector_size]
    stops = masks.bitmask_x64(k => (window[k] < ' ') | (window[k] == '"'))
    var commas = masks.bitmask_x64(k => window[k] == ',') & (stops ^ (stops -% 1))

    // Writing a few too many saves a branch that can't be predicted.
    edit starts = @starts[count..Int(count) + vector_size]
    count += u32(commas.count_ones())
    for group in 0..vector_size / 4 {
      for k in 0..4 {
        starts[group * 4 + k] = at +% u32(commas.trailing_zeros() + 1)
        commas = masks.clear_first_set_bit(commas)
      }

      if commas == 0 { break }
    }

    if count > @cell_count { return none }
    if stops != 0 {
      end = at + u32(stops.trailing_zeros())
      line_feed = Int(end) + Int(bytes[end] == '\r')
      if count < @cell_count or bytes[line_feed] != '\n' { return none }
      @starts[count] = end + 1
      return line_feed + 1
    }

    at += vector_size
  }
}

fn QuickReader.split_quoted(edit self, bytes: [u8]) -> Size? {
  hint.no_inline()
  (whole, _) = bytes.cut('\n')
  line = whole.strip_suffix("\r") else whole
  if line.has(0) { return none }
  var at = 0
  for cell in 1..=Int(@cell_count) {
    if at > line.size { return none }
    at = (try lines.cell_at(line, at)).1 + 1
    @starts[cell] = u32(at)
  }

  if at > line.size { whole.size + 1 } else { none }
}

inline fn QuickReader.cell(self, bytes: [u8], column: Column, may_be_quoted: Bool) -> Padded {
  from bytes

  index = Int(@cells[Int(column)])
  (next, start) = (Int(@starts[index + 1]), Int(@starts[index]))
  if may_be_quoted and bytes[start] == '"' {
    return Padded { bytes: bytes[start + 1..], size: next - start - 3 }
  }

  Padded { bytes: bytes[start..], size: next - start - 1 }
}

inline fn parse_currency(cell: Padded) -> Currency? {
  capitals = cell.bytes.load_le32(0) & 0xdf_dfdf

  // The first sum sets the top bit of a byte from A on, and the second that of one after Z.
  letters = (capitals + 0x3f_3f3f) & ~(capitals + 0x25_2525) & ~capitals & 0x80_8080
  if cell.size == 3 and letters == 0x80_8080 { capitals } else { none }
}
