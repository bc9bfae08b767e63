// Proves that the quick reader only takes payments, and finds in them what the general one does.
part of usual

// The first line, without its LF.
pub spec fn whole_line_in(bytes: [u8]) -> [u8] { bytes[..bytes.find('\n') else bytes.size] }

// The same, without a CR at its end either.
pub spec fn line_in(bytes: [u8]) -> [u8] {
  whole = whole_line_in(bytes)
  if whole.last() == '\r' { whole[..whole.size - 1] } else { whole }
}

// A time's text is only left out if `stamps.put` writes it again.
pub spec fn is_read_rightly(layout: Layout, line: [u8], fields: Fields) -> Bool {
  time_text = layout.cell(line, :time)
  layout.is_payment(line)
    and layout.has_names(line, fields.reference.string(), fields.merchant.string())
    and layout.has_values(line, fields.money, fields.time)
    and if fields.time_text.size == 0 {
      stamps.is_short_text_of(time_text, fields.time)
    } else {
      fields.time_text.string() == time_text
    }
}

// Whether `starts` has the cells of `line`, which `bytes` begins with.
spec fn QuickReader.has_split(self, bytes: [u8], line: [u8], may_be_quoted: Bool) -> Bool {
  @cell_count > 0
    and cell_start(line, @cell_count) == line.size + 1
    and (every index in 0..@cell_count + 1 { @starts[index] == cell_start(line, index) })
    and bytes.get(line.size) != '"'
    and line.is_prefix_of(bytes)
    and not line.has(0)
    and (may_be_quoted or not line.has('"'))
}

spec fn are_plain(bytes: [u8], end: Int) -> Bool {
  end <= bytes.size and every at in 0..end { bytes[at] >= ' ' and bytes[at] != '"' }
}

spec fn has_no_comma(bytes: [u8], start: Int, end: Int) -> Bool {
  0 <= start <= end <= bytes.size and every at in start..end { bytes[at] != ',' }
}

// Whether the bytes up to `end` have `count` cells, which begin at `starts`.
spec fn are_commas(bytes: [u8], starts: [u16], count: Int, end: Int) -> Bool {
  1 <= count <= starts.size
    and starts[0] == 0
    and has_no_comma(bytes, starts[count - 1], end)
    and every index in 1..count {
      starts[index] <= end
        and has_no_comma(bytes, starts[index - 1], starts[index] - 1)
        and bytes[starts[index] - 1] == ','
    }
}

// The mask without its lowest `count` set bits.
spec fn without_bits(mask: u64, count: Int) -> u64 {
  decreases count

  if count <= 0 { return mask }
  rest = without_bits(mask, count - 1)
  rest & (rest -% 1)
}

spec fn are_noted(starts: [u16], first: Int, count: Int, mask: u64, at: Int) -> Bool {
  0 <= first and first + count <= starts.size and every i in 0..count {
    starts[first + i] == at + 1 + without_bits(mask, i).trailing_zeros()
  }
}

spec fn has_bit(mask: u64, k: Int) -> Bool { 0 <= k < 64 and (mask >> k) & 1 == 1 }

proof fn a_bit_is_dropped(mask: u64) {
  claim (mask & (mask -% 1)).count_ones() == max(mask.count_ones() - 1, 0)
  claim (mask == 0) == (mask.count_ones() == 0)
}

proof fn bits_are_dropped(mask: u64, count: Int) {
  require count >= 0
  decreases count
  claim without_bits(mask, count).count_ones() == max(mask.count_ones() - count, 0)
  claim (without_bits(mask, count) == 0) == (mask.count_ones() <= count)

  a_bit_is_dropped(without_bits(mask, count))
  if count > 0 {
    bits_are_dropped(mask, count - 1)
    a_bit_is_dropped(without_bits(mask, count - 1))
  }
}

proof fn drops_add_up(mask: u64, count: Int) {
  require count >= 0
  claim every more in 0..65 {
    without_bits(without_bits(mask, count), more) == without_bits(mask, count + more)
  }
}

proof fn window_is_split(
  bytes: [u8],
  before: [u16],
  after: [u16],
  count: Int,
  at: Int,
  stops: u64,
  commas: u64,
) {
  spec size = stops.trailing_zeros()

  require at >= 0, at + 64 <= bytes.size, are_plain(bytes, at), are_commas(bytes, before, count, at)
  require every k in 0..64 {
    has_bit(stops, k) == (bytes[at + k] < ' ' or bytes[at + k] == '"')
  }

  require every k in 0..64 { has_bit(commas, k) == (k < size and bytes[at + k] == ',') }
  require are_noted(after, count, commas.count_ones(), commas, at),
    after[..count] == before[..count]

  claim are_plain(bytes, at + size)
  claim are_commas(bytes, after, count + commas.count_ones(), at + size)

  commas_are_noted(bytes, after, count, at, commas, 0, 0, size)
}

// The first `done` commas of the window are before its offset `from`.
proof fn commas_are_noted(
  bytes: [u8],
  starts: [u16],
  count: Int,
  at: Int,
  commas: u64,
  done: Int,
  from: Int,
  size: Int,
) {
  spec rest = without_bits(commas, done)

  require at >= 0, at + 64 <= bytes.size, 0 <= from <= size <= 64, 0 <= done <= commas.count_ones()
  require are_noted(starts, count, commas.count_ones(), commas, at)
  require are_commas(bytes, starts, count + done, at + from)
  require every k in 0..64 {
    has_bit(rest, k) == (from <= k < size and bytes[at + k] == ',')
  }

  decreases 64 - done

  claim are_commas(bytes, starts, count + commas.count_ones(), at + size)

  bits_are_dropped(commas, done)
  spec next = min(rest.trailing_zeros(), size)
  prove every i in at + from..at + next { bytes[i] != ',' } by { prove not has_bit(rest, i - at) }
  if rest != 0 {
    prove has_bit(rest, rest.trailing_zeros())
    prove every k in 0..64 {
      has_bit(rest & (rest -% 1), k) == (has_bit(rest, k) and k > next)
    }

    commas_are_noted(bytes, starts, count, at, commas, done + 1, next + 1, size)
  }
}

// `after` also has the start of a cell after the last.
proof fn plain_line_is_split(bytes: [u8], before: [u16], after: [u16], count: Int, end: Int) {
  spec line = bytes[..end]

  require end >= 0, are_plain(bytes, end), are_commas(bytes, before, count, end)
  require count < after.size, after[..count] == before[..count], after[count] == end + 1

  claim every index in 0..count + 1 { after[index] == cell_start(line, index) }
  claim not line.has(0) and not line.has('"')
  claim if bytes.get(end) == '\n' { whole_line_in(bytes) == line and line_in(bytes) == line }
  claim if bytes.get(end) == '\r' and bytes.get(end + 1) == '\n' {
    whole_line_in(bytes).size == end + 1 and line_in(bytes) == line
  }

  prove every index in 0..count { after[index] == before[index] }
}
