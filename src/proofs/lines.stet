// What a line means. Both the general reader and the quick ones are proved against this.
part of lines

pub spec fn are_digits(text: [u8]) -> Bool {
  text.size > 0 and every byte in text { '0' <= byte <= '9' }
}

// The cents in a decimal number with no sign.
pub spec fn unsigned_cents_in(text: [u8]) -> Int? {
  dot = text.find('.') else text.size
  if not are_digits(text[..dot]) { return none }
  whole = 100 * value_of_digits(text[..dot], 10)
  if dot == text.size { return whole }
  fraction = text[dot + 1..]
  if not are_digits(fraction) or any at in 2..fraction.size { fraction[at] != '0' } { return none }
  whole + 10 * (Int(fraction[0]) - 48) + if fraction.size > 1 { Int(fraction[1]) - 48 } else { 0 }
}

pub spec fn cents_in(text: [u8]) -> Int? {
  has_sign = text.size > 0 and (text[0] == '-' or text[0] == '+')
  size = try unsigned_cents_in(if has_sign { text[1..] } else { text })
  cents = if has_sign and text[0] == '-' { -size } else { size }
  if Int.min_value() <= cents <= Int.max_value() { cents } else { none }
}

spec fn capital(letter: u8) -> Int {
  if letter >= 'a' { Int(letter) - 32 } else { Int(letter) }
}

pub spec fn is_currency(text: [u8]) -> Bool {
  text.size == 3 and every at in 0..3 { 'A' <= text[at] <= 'Z' or 'a' <= text[at] <= 'z' }
}

pub spec fn currency_in(text: [u8]) -> Int {
  if text.size == 3 {
    capital(text[0]) + 256 * capital(text[1]) + 65_536 * capital(text[2])
  } else {
    0
  }
}

// These three return the offset of the comma or the line's end after a cell. If a quote is stray or
// unclosed, they return one that's past the end.
pub spec fn plain_end(line: [u8], at: Int) -> Int {
  decreases line.size - at
  claim at < 0 or at > line.size or at <= result <= line.size + 1

  if at < 0 or at >= line.size or line[at] == ',' { return at }
  if line[at] == '"' { line.size + 1 } else { plain_end(line, at + 1) }
}

spec fn quoted_end(line: [u8], at: Int) -> Int {
  decreases line.size - at
  claim result <= line.size + 1 and (result > at or result > line.size)

  if at < 0 or at >= line.size { return line.size + 1 }
  if line[at] != '"' { return quoted_end(line, at + 1) }
  if at + 1 == line.size or line[at + 1] == ',' { return at + 1 }
  if line[at + 1] == '"' { quoted_end(line, at + 2) } else { line.size + 1 }
}

pub spec fn cell_end(line: [u8], start: Int) -> Int {
  if line.get(start) == '"' { quoted_end(line, start + 1) } else { plain_end(line, start) }
}

// After the last cell this is one past the line's end. After that, or a bad quote, it's two past.
pub spec fn cell_start(line: [u8], index: Int) -> Int {
  decreases index
  claim 0 <= result <= line.size + 2

  if index <= 0 { return 0 }
  previous = cell_start(line, index - 1)
  if previous > line.size { line.size + 2 } else { cell_end(line, previous) + 1 }
}

// A cell without its outer quotes.
pub spec fn text_between(line: [u8], start: Int, end: Int) -> [u8] {
  quotes = Int(line.get(start) == '"')
  if 0 <= start + quotes <= end - quotes <= line.size {
    line[start + quotes..end - quotes]
  } else {
    []
  }
}

pub spec fn Layout.index_of(self, column: Column) -> Int {
  @columns.find_where(each => each == column) else @columns.size
}

pub spec fn Layout.cell(self, line: [u8], column: Column) -> [u8] {
  index = @index_of(column)
  text_between(line, cell_start(line, index), cell_start(line, index + 1) - 1)
}

// Whether a line with no ending is a payment, as README.md describes one.
pub spec fn Layout.is_payment(self, line: [u8]) -> Bool {
  cell_start(line, @columns.size) == line.size + 1
    and not @cell(line, :reference).has(0)
    and not @cell(line, :merchant).has(0)
    and @cell(line, :merchant).size > 0
    and is_currency(@cell(line, :currency))
    and cents_in(@cell(line, :amount)) is not none
    and time.is_valid_timestamp(@cell(line, :time))
}

pub spec fn Layout.has_names(self, line: [u8], reference: [u8], merchant: [u8]) -> Bool {
  reference == @cell(line, :reference) and merchant == @cell(line, :merchant)
}

pub spec fn Layout.has_values(self, line: [u8], money: Money, micros: Int) -> Bool {
  money.currency == currency_in(@cell(line, :currency))
    and cents_in(@cell(line, :amount)) == money.cents
    and stamps.means(@cell(line, :time), micros)
}

proof fn no_quote_is_passed(line: [u8], at: Int) {
  spec quote = at + (line[at..].find('"') else line.size - at)

  require 0 <= at <= line.size

  claim quoted_end(line, at) == quoted_end(line, quote)
}

pub proof fn each_column_has_a_cell(layout: Layout) {
  claim every column: Column {
    0 <= layout.index_of(column) < layout.columns.size
      and layout.columns[layout.index_of(column)] == column
  }
}

pub proof fn column_has_one_cell(layout: Layout, index: Int) {
  require 0 <= index < layout.columns.size
  claim if layout.columns[index] is some(column) { layout.index_of(column) == index }
}

// Once a cell is bad or the last, there are no more.
pub proof fn cell_starts_rise(line: [u8], index: Int, later: Int) {
  require 0 <= index <= later
  claim if cell_start(line, later) <= line.size + 1 {
    cell_start(line, index) + later - index <= cell_start(line, later)
  }
}
