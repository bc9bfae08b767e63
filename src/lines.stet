// Reads one line of an export. This doesn't use the csv library, which copies every cell, but the
// tests compare the two.
part proofs/lines

import time
import ./payment { Currency, Micros, Money, Payment, currency_of }
import ./stamps

must only panic explicitly

pub type Column = reference | merchant | currency | amount | time

// Says which of a line's cells hold the columns that matter. The others are none.
pub type Layout { pub readonly columns: List<Column?> }
  claim every column: Column { @columns.count(each => each == column) == 1 }

pub type BadHeader = bad_quotes | bare_cr | lacks(Column) | repeats(Column)

BadHeader is Shown {
  fn text(self) -> LogLine {
    match self {
      :bad_quotes => "the header has a stray or unclosed quote"
      :bare_cr => "the header has a CR in it, and lines have to end with LF or CR LF"
      :lacks(column) => "the header has no {column} column"
      :repeats(column) => "the header has more than one {column} column"
    }
  }
}

pub type Reason =
  | blank_line
  | bad_quotes
  | wrong_cell_count
  | bad_currency
  | bad_amount
  | bad_time
  | no_merchant
  | nul_byte

// If a rejected line's money could be read, it still counts toward its currency's totals. Its
// reference is empty unless its cells could be told apart.
pub data Rejection { reason: Reason, money: Money? = none, reference: List<u8> = [] }

const ends_plain_cell = ascii_set(",\"")

// Returns the cell that starts at `start`, without its outer quotes, and the offset of the comma or
// the line's end after it. Returns none if a quote is stray or unclosed.
pub inline fn cell_at(line: [u8], start: Size) -> ([u8], Size)? {
  require start <= line.size
  claim if result is some((_, end)) { start <= end <= line.size }
  claim (result is not none) == (cell_end(line, start) <= line.size)
  claim if result is some((cell, end)) {
    end == cell_end(line, start) and cell == text_between(line, start, end)
  }

  if line.get(start) != '"' {
    end = start + line[start..].find_in_or_end(ends_plain_cell)
    return if line.get(end) == '"' { none } else { (line[start..end], end) }
  }

  var at = start + 1
  loop {
    invariant start < at <= line.size and quoted_end(line, at) == cell_end(line, start)

    proof no_quote_is_passed(line, at)
    quote = at + try line[at..].find('"')
    if quote + 1 == line.size or line[quote + 1] == ',' {
      return (line[start + 1..quote], quote + 1)
    }

    if line[quote + 1] != '"' { return none }
    at = quote + 2
  }
}

pub fn Layout.of(header: [u8]) -> Layout {
  // A file whose lines end with CR alone would otherwise pass for a long header and no payments.
  if header.has('\r') { fail BadHeader.bare_cr }
  names = header.strip_prefix("\u{feff}") else header
  var columns = List<Column?>(), at = 0
  while at <= names.size {
    (name, end) = cell_at(names, at) else fail BadHeader.bad_quotes
    columns.push(Column.from_name(name.trim().lower_ascii().utf8_lossy()))
    at = end + 1
  }

  for column in Column.all {
    count = columns.count(each => each == column)
    if count == 0 { fail BadHeader.lacks(column) }
    if count > 1 { fail BadHeader.repeats(column) }
  }

  Layout { columns }
}

// Reads a line that has no line ending.
pub fn Layout.read(self, line: [u8], place: Size) -> Payment fails Rejection {
  from line
  claim succeeds == @is_payment(line)
  claim if succeeds {
    @has_names(line, result.reference, result.merchant)
      and @has_values(line, result.money, result.time)
      and result.time_text == @cell(line, :time)
      and result.place == place
  }

  proof each_column_has_a_cell(self)
  if line.is_empty() { fail Rejection { reason: :blank_line } }
  var reference = line[..0], merchant = line[..0], time_text = line[..0]
  var currency_text = line[..0], amount_text = line[..0]
  var at = 0
  for index, column in @columns {
    invariant at == cell_start(line, index) and at <= line.size + 1
    invariant if @index_of(:reference) < index { reference == @cell(line, :reference) }
    invariant if @index_of(:merchant) < index { merchant == @cell(line, :merchant) }
    invariant if @index_of(:currency) < index { currency_text == @cell(line, :currency) }
    invariant if @index_of(:amount) < index { amount_text == @cell(line, :amount) }
    invariant if @index_of(:time) < index { time_text == @cell(line, :time) }

    proof column_has_one_cell(self, index)
    proof cell_starts_rise(line, index + 1, @columns.size)
    if at > line.size { fail Rejection { reason: :wrong_cell_count } }
    (cell, end) = cell_at(line, at) else fail Rejection { reason: :bad_quotes }
    match column {
      some(:reference) => reference = cell
      some(:merchant) => merchant = cell
      some(:currency) => currency_text = cell
      some(:amount) => amount_text = cell
      some(:time) => time_text = cell
      none => {}
    }

    at = end + 1
  }

  if at <= line.size { fail Rejection { reason: :wrong_cell_count } }
  currency = parse_currency(currency_text) else fail Rejection { reason: :bad_currency, reference }
  cents = parse_cents(amount_text) else fail Rejection { reason: :bad_amount, reference }
  money = Money { currency, cents }
  moment = time.parse(time_text) else fail Rejection { reason: :bad_time, money, reference }
  micros = Micros.of(moment.micros()) else panic("a parsed time is in the years 0 to 9999")
  if merchant.is_empty() { fail Rejection { reason: :no_merchant, money, reference } }
  if reference.has(0) or merchant.has(0) { fail Rejection { reason: :nul_byte, money, reference } }
  Payment { place, reference, merchant, money, time: micros, time_text }
}

fn parse_currency(text: [u8]) -> Currency? {
  claim (result is not none) == is_currency(text)
  claim if result is some(currency) { currency == currency_in(text) }

  [a, b, c] = text else return none
  if not (a.is_letter() and b.is_letter() and c.is_letter()) { return none }
  currency_of([a.upper_ascii(), b.upper_ascii(), c.upper_ascii()])
}

// Reads an amount such as 12, -0.5 or 12.3400. Returns none if it isn't a whole number of cents, or
// doesn't fit in an Int.
pub fn parse_cents(text: [u8]) -> Int? {
  claim result == cents_in(text)

  is_negative = text.first() == '-'
  unsigned = if is_negative or text.first() == '+' { text[1..] } else { text }
  (whole, fraction) = unsigned.cut('.')
  var cents = i128(try whole.parse_digits(10)) * 100
  if fraction is some(digits) {
    hundredths = try digits.first_items(2).parse_digits_max(10, 99)
    if digits.size > 2 and digits[2..].any(digit => digit != '0') { return none }
    cents += if digits.size == 1 { hundredths * 10 } else { hundredths }
  }

  Int.of(if is_negative { -cents } else { cents })
}
