// Formats the rows of the result files. A line is counted in the same call that writes its row, so
// the totals describe the files.
import ./lines { Rejection }
import ./payment { Payment, Side }
import ./totals { Outcome, Postings }

const exact_header =
  "reference,merchant,currency,cents," + "gateway_line,gateway_time,settlement_line,settlement_time"

const probable_header = "merchant,currency,cents,"
  + "gateway_line,gateway_time,gateway_reference,gateway_reference_in_other_file,"
  + "settlement_line,settlement_time,settlement_reference,settlement_reference_in_other_file"

const unpaired_header = "file,merchant,currency,cents,line,time,reference,reference_in_other_file"

pub table header(outcome: Outcome) -> Text {
  :exact     => exact_header
  :probable  => probable_header
  :ambiguous => "group,reason,{unpaired_header}"
  :missing   => unpaired_header
  :rejected  => "file,line,reason,text"
}

pub type Ambiguity = same_reference | close_in_time

// Some rows for each outcome's file. Every cell is followed by a comma, until its row is ended.
pub type Rows { texts: [List<u8>; 5], pub postings: Postings }

pub fn Rows.new() -> Rows {
  Rows { texts: [[], [], [], [], []], postings: Postings.new() }
}

pub fn Rows.text(self, outcome: Outcome) -> [u8] { @texts[Int(outcome)] }

pub fn Rows.size(self) -> Int { @texts.sum(text => text.size) }

pub fn Rows.clear(edit self) {
  for edit text in @texts { text.clear() }
  @postings.clear()
}

pub fn Rows.add_exact(edit self, gateway: Payment, settlement: Payment) {
  @postings.count_result(:gateway, :exact, gateway.money)
  @postings.count_result(:settlement, :exact, settlement.money)
  edit out = @texts[Int(Outcome.exact)]
  put_cell(edit out, gateway.reference)
  put_merchant_and_money(edit out, gateway)
  put_line_and_time(edit out, gateway)
  put_line_and_time(edit out, settlement)
  end_row(edit out)
}

pub fn Rows.add_probable(edit self, gateway: Payment, settlement: Payment) {
  @postings.count_result(:gateway, :probable, gateway.money)
  @postings.count_result(:settlement, :probable, settlement.money)
  edit out = @texts[Int(Outcome.probable)]
  put_merchant_and_money(edit out, gateway)
  put_details(edit out, gateway)
  put_details(edit out, settlement)
  end_row(edit out)
}

pub fn Rows.add_ambiguous(edit self, group: Int, reason: Ambiguity, side: Side, payment: Payment) {
  edit out = @texts[Int(Outcome.ambiguous)]
  put_number(edit out, group)
  put_word(edit out, reason.name)
  @add_unpaired(:ambiguous, side, payment)
}

pub fn Rows.add_missing(edit self, side: Side, payment: Payment) {
  @add_unpaired(:missing, side, payment)
}

fn Rows.add_unpaired(edit self, outcome: Outcome, side: Side, payment: Payment) {
  @postings.count_result(side, outcome, payment.money)
  edit out = @texts[Int(outcome)]
  put_word(edit out, side.name)
  put_merchant_and_money(edit out, payment)
  put_details(edit out, payment)
  end_row(edit out)
}

pub fn Rows.add_rejected(edit self, side: Side, number: Size, line: [u8], rejection: Rejection) {
  @postings.count_result(side, :rejected, rejection.money)
  edit out = @texts[Int(Outcome.rejected)]
  put_word(edit out, side.name)
  put_number(edit out, number)
  put_word(edit out, rejection.reason.name)
  put_cell(edit out, line.replace("\"", "\"\""))
  end_row(edit out)
}

// Returns `rows` with `offset` added to the number that's `at` bytes into each. A lane numbers
// lines and groups from the start of its own job, since it doesn't yet know how many came before.
pub fn renumbered(rows: [u8], at: Size, offset: Int) -> List<u8> {
  var out = List<u8>(), rest = rows
  while not rest.is_empty() {
    comma = at + rest[at..].find_or_end(',')
    end = rest.find_or_end('\n') + 1
    number = rest[at..comma].parse_digits(10) else panic("each row has a number there")
    out.extend(rest[..at])
    out.extend_number(offset + number, 10)
    out.extend(rest[comma..end])
    rest = rest[end..]
  }

  out
}

inline fn put_merchant_and_money(edit out: List<u8>, payment: Payment) {
  put_cell(edit out, payment.merchant)
  put_word(edit out, payment.money.currency)
  put_number(edit out, payment.money.cents)
}

inline fn put_line_and_time(edit out: List<u8>, payment: Payment) {
  put_number(edit out, payment.line)
  put_word(edit out, payment.time_text)
}

fn put_details(edit out: List<u8>, payment: Payment) {
  put_line_and_time(edit out, payment)
  put_cell(edit out, payment.reference)
  put_word(edit out, if payment.is_reference_in_other_file { "yes" } else { "no" })
}

const needs_quotes = ascii_set(",\"\r")

// Any quotes in `cell` have to be doubled already.
inline fn put_cell(edit out: List<u8>, cell: [u8]) {
  if cell.find_in(needs_quotes) is none { return put_word(edit out, cell) }
  out.push('"')
  out.extend(cell)
  out.extend("\",")
}

inline fn put_word(edit out: List<u8>, word: [u8]) {
  out.extend(word)
  out.push(',')
}

inline fn put_number(edit out: List<u8>, number: Int) {
  out.extend_number(number, 10)
  out.push(',')
}

inline fn end_row(edit out: List<u8>) { out[out.size - 1] = '\n' }
