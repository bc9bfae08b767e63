// Formats the rows of the result files. A line is counted in the same call that writes its row, so
// the totals describe the files.
import ./buffer { Buffer, Padded, vector_size }
import ./decimal
import ./lines { Rejection }
import ./payment { Currency, Micros, Side }
import ./records { Fields, Record }
import ./stamps
import ./totals { Outcome, Postings, outcome_count }

const exact_header =
  "reference,merchant,currency,cents," + "gateway_line,gateway_time,settlement_line,settlement_time"

const trail_header = "reference,merchant,currency,difference_cents"

const differing_header = trail_header
  + ",gateway_line,gateway_time,gateway_cents,settlement_line,settlement_time,settlement_cents"

const probable_header = "merchant,currency,cents,"
  + "gateway_line,gateway_time,gateway_reference,gateway_reference_in_other_file,"
  + "settlement_line,settlement_time,settlement_reference,settlement_reference_in_other_file"

const unpaired_header = "file,merchant,currency,cents,line,time,reference,reference_in_other_file"

pub table header(outcome: Outcome) -> Text {
  :exact     => exact_header
  :explained => "{trail_header},file,line,time,cents"
  :differing => differing_header
  :probable  => probable_header
  :ambiguous => "group,reason,{unpaired_header}"
  :missing   => unpaired_header
  :rejected  => "file,line,reason,text"
}

pub type Ambiguity = same_reference | amounts_differ | close_in_time

// Some rows for each outcome's file. Every cell is followed by a comma, until its row is ended.
pub type Rows { texts: [Buffer; outcome_count], pub postings: Postings }

pub fn Rows.new() -> Rows {
  Rows { texts: [Buffer.new(); outcome_count], postings: Postings.new() }
}

pub fn Rows.text(self, outcome: Outcome) -> [u8] { @texts[Int(outcome)].filled() }

pub fn Rows.prepare_for(edit self, outcome: Outcome, bytes: Size) {
  require @text(outcome).is_empty()

  @texts[Int(outcome)] = Buffer.new(bytes)
}

pub fn Rows.size(self) -> Int { @texts.sum(text => text.size) }

// This is kept after `clear`.
pub fn Rows.room(self) -> Int { @texts.sum(text => text.bytes.size) }

// Frees the spare room of any outcome that's using less than half of it.
pub fn Rows.trim(edit self) {
  for edit text in @texts {
    if text.bytes.size <= 2 * text.size + buffer.slack { continue }
    var smaller = Buffer.new(text.size)
    smaller.add(text.filled())
    text = smaller
  }
}

pub fn Rows.clear(edit self) {
  for edit text in @texts { text.clear() }
  @postings.clear()
}

// The most that a row has beside the texts that it copies.
const max_row_growth = 256

// `fill` writes the cells, which copy at most `text_size` bytes, and returns where they end.
inline fn Rows.add_row(edit self, outcome: Outcome, text_size: Int, fill: fn(edit [u8]) -> Size) {
  edit text = @texts[Int(outcome)]
  text.make_room(text_size + max_row_growth)
  edit out = text.bytes[text.size..text.size + text_size + max_row_growth]
  size = fill(edit out)
  out[size - 1] = '\n'
  text.size += size
}

// Most rows are these, so it reads straight from the records, which are in order by reference.
pub inline fn Rows.add_exact(edit self, gateway: Record, settlement: Record, lines: (Size, Size)) {
  money = gateway.money()
  @postings.count_written(:gateway, :exact, money, gateway.place())
  @postings.count_written(:settlement, :exact, settlement.money(), settlement.place())
  @add_row(:exact, Int(gateway.size) + settlement.size, (edit out) => {
    var at = put_names(edit out, gateway)
    at = put_number(edit out, at, money.cents)
    at = put_number(edit out, at, lines.0)
    at = put_time(edit out, at, gateway.time(), gateway.tail())
    at = put_number(edit out, at, lines.1)
    put_time(edit out, at, settlement.time(), settlement.tail())
  })
}

// A payment, and its line's number.
pub data Line { fields: Fields, number: Size }

inline fn Line.text_size(self) -> Int {
  @fields.reference.size + @fields.merchant.size + @fields.time_text.size
}

pub inline fn Rows.add_explained(edit self, difference: i128, side: Side, line: Line) {
  @postings.count_written(side, :explained, line.fields.money, line.fields.place)
  @add_row(:explained, line.text_size(), (edit out) => {
    var at = put_trail(edit out, line.fields, difference)
    at = put_word(edit out, at, Padded.of(side.name))
    put_part(edit out, at, line)
  })
}

pub inline fn Rows.add_differing(edit self, difference: i128, gateway: Line, settlement: Line) {
  @postings.count_written(:gateway, :differing, gateway.fields.money, gateway.fields.place)
  @postings.count_written(:settlement, :differing, settlement.fields.money, settlement.fields.place)
  @add_row(:differing, gateway.text_size() + settlement.fields.time_text.size, (edit out) => {
    var at = put_trail(edit out, gateway.fields, difference)
    at = put_part(edit out, at, gateway)
    put_part(edit out, at, settlement)
  })
}

pub inline fn Rows.add_probable(edit self, gateway: Line, settlement: Line) {
  @postings.count_written(:gateway, :probable, gateway.fields.money, gateway.fields.place)
  @postings.count_written(:settlement, :probable, settlement.fields.money, settlement.fields.place)
  @add_row(:probable, gateway.text_size() + settlement.text_size(), (edit out) => {
    var at = put_merchant_and_money(edit out, 0, gateway.fields)
    at = put_details(edit out, at, gateway)
    put_details(edit out, at, settlement)
  })
}

pub inline fn Rows.add_ambiguous(edit self, group: Int, reason: Ambiguity, side: Side, line: Line) {
  @postings.count_written(side, :ambiguous, line.fields.money, line.fields.place)
  @add_row(:ambiguous, line.text_size(), (edit out) => {
    var at = put_number(edit out, 0, group)
    at = put_word(edit out, at, Padded.of(reason.name))
    put_unpaired(edit out, at, side, line)
  })
}

pub inline fn Rows.add_missing(edit self, side: Side, line: Line) {
  @postings.count_written(side, :missing, line.fields.money, line.fields.place)
  @add_row(:missing, line.text_size(), (edit out) => put_unpaired(edit out, 0, side, line))
}

pub fn Rows.add_rejected(edit self, side: Side, number: Size, line: [u8], rejection: Rejection) {
  @postings.count_result(side, :rejected, rejection.money)
  text = line.replace("\"", "\"\"")
  @add_row(:rejected, text.size, (edit out) => {
    var at = put_word(edit out, 0, Padded.of(side.name))
    at = put_number(edit out, at, number)
    at = put_word(edit out, at, Padded.of(rejection.reason.name))
    put_cell(edit out, at, text)
  })
}

// Returns `rows` with `offset` added to the number that's `at` bytes into each. A lane numbers
// lines and groups from the start of its own job, since it doesn't yet know how many came before.
pub fn renumbered(rows: [u8], at: Size, offset: Int) -> List<u8> {
  var out = List<u8>(), rest = rows
  while not rest.is_empty() {
    comma = at + rest[at..].find_or_end(',')
    end = rest.find_or_end('\n') + 1
    number = rest[at..comma].parse_digits(10) else panic("each row has a number there")
    out.extend(rest[..at])
    out.extend_number(offset + number, 10)
    out.extend(rest[comma..end])
    rest = rest[end..]
  }

  out
}

// Each of these writes some cells at offset `start`, and returns where they end.

// A record's names are already three cells, but for having NULs in place of commas.
inline fn put_names(edit out: [u8], record: Record) -> Size {
  names = record.names()
  if record.needs_quotes() or names.size > vector_size { return put_names_singly(edit out, record) }

  from = names.bytes[..vector_size]
  edit to = out[..vector_size]
  for k in 0..vector_size {
    to[k] = if from[k] == 0 { ',' } else { from[k] }
  }

  end_cell(edit out, names.size)
}

fn put_names_singly(edit out: [u8], record: Record) -> Size {
  put_names_of(edit out, record.fields(:by_reference))
}

inline fn put_names_of(edit out: [u8], fields: Fields) -> Size {
  var at = put_name(edit out, 0, fields.reference, fields.needs_quotes)
  at = put_name(edit out, at, fields.merchant, fields.needs_quotes)
  put_currency(edit out, at, fields.money.currency)
}

inline fn put_trail(edit out: [u8], fields: Fields, difference: i128) -> Size {
  at = put_names_of(edit out, fields)
  cents = Int.of(difference) else return put_cell(edit out, at, "{difference}")
  put_number(edit out, at, cents)
}

// What one line of a trail doesn't share with the others.
inline fn put_part(edit out: [u8], start: Size, line: Line) -> Size {
  var at = put_number(edit out, start, line.number)
  at = put_time(edit out, at, line.fields.time, line.fields.time_text)
  put_number(edit out, at, line.fields.money.cents)
}

inline fn put_unpaired(edit out: [u8], start: Size, side: Side, line: Line) -> Size {
  var at = put_word(edit out, start, Padded.of(side.name))
  at = put_merchant_and_money(edit out, at, line.fields)
  put_details(edit out, at, line)
}

inline fn put_merchant_and_money(edit out: [u8], start: Size, fields: Fields) -> Size {
  var at = put_name(edit out, start, fields.merchant, fields.needs_quotes)
  at = put_currency(edit out, at, fields.money.currency)
  put_number(edit out, at, fields.money.cents)
}

inline fn put_details(edit out: [u8], start: Size, line: Line) -> Size {
  fields = line.fields
  var at = put_number(edit out, start, line.number)
  at = put_time(edit out, at, fields.time, fields.time_text)
  at = put_name(edit out, at, fields.reference, fields.needs_quotes)
  put_word(edit out, at, Padded.of(if fields.is_reference_in_other_file { "yes" } else { "no" }))
}

inline fn put_name(edit out: [u8], start: Size, name: Padded, may_need_quotes: Bool) -> Size {
  if may_need_quotes {
    put_cell(edit out, start, name.text())
  } else {
    put_word(edit out, start, name)
  }
}

const needs_quotes = ascii_set(",\"\r")

// Any quotes in `cell` have to be doubled already.
fn put_cell(edit out: [u8], start: Size, cell: [u8]) -> Size {
  if cell.find_in(needs_quotes) is none { return put_word(edit out, start, Padded.of(cell)) }
  end = start + 1 + cell.size
  out[start] = '"'
  out[start + 1..end].copy_from(cell)
  out[end] = '"'
  end_cell(edit out, end + 1)
}

inline fn put_word(edit out: [u8], start: Size, word: Padded) -> Size {
  word.copy_to(edit out, start)
  end_cell(edit out, start + word.size)
}

inline fn put_currency(edit out: [u8], start: Size, currency: Currency) -> Size {
  out.store_le32(start, currency)
  end_cell(edit out, start + 3)
}

inline fn put_number(edit out: [u8], start: Size, number: Int) -> Size {
  end = start + decimal.put(edit out, start, number)
  end_cell(edit out, end)
}

inline fn put_time(edit out: [u8], start: Size, time: Micros, text: Padded) -> Size {
  if text.size > 0 { return put_word(edit out, start, text) }
  stamps.put(edit out[start..start + stamps.short_size], time)
  end_cell(edit out, start + stamps.short_size)
}

inline fn end_cell(edit out: [u8], at: Size) -> Size {
  out[at] = ','
  at + 1
}
