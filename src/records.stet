// A payment as a byte string that sorts in the order in which a round walks it. That lets one
// sort, which only compares bytes, serve every round.
//
//   by reference   reference NUL merchant NUL currency | cents | time place time-text size
//   by amount      merchant NUL currency | cents | time place reference NUL time-text size
//
// The *names* are the part before the first bar, and the record ends with their size. The *key* is
// the part before the second. No two records of a file tie, since their places differ.
//
// Every byte goes to disk and back, so two of the numbers are narrow unless they need eight bytes:
// - The cents follow a tag, which says if they're below, within or above the narrow range.
// - The time's last bit is set if the place is wide.
// - The place ends with two flags.
// - The time's text is left out if it can be written again from the time.
import ./block { long_mark }
import ./buffer { Buffer, Padded, slack }
import ./payment { Micros, Money, Payment }
import ./stamps

pub type Order = by_reference | by_amount

const time_offset = 1 << 58
const needs_quotes_flag = 1
const in_other_file_flag = 2

// What a record holds. `needs_quotes` may be true even if neither name needs them.
pub data Fields {
  reference: Padded,
  merchant: Padded,
  money: Money,
  time: Micros,
  time_text: Padded,
  place: Size,
  needs_quotes: Bool,
  is_reference_in_other_file: Bool = false,
}

pub fn Fields.of(payment: Payment) -> Fields {
  text = payment.time_text
  is_short = text.size == stamps.short_size and stamps.parse(text) == payment.time
  Fields {
    reference: Padded.of(payment.reference),
    merchant: Padded.of(payment.merchant),
    money: payment.money,
    time: payment.time,
    time_text: Padded.of(if is_short { text[..0] } else { text }),
    place: payment.line,
    needs_quotes: true,
    is_reference_in_other_file: payment.is_reference_in_other_file,
  }
}

const narrow_cents_size = 4
const narrow_cents_offset = 1 << 31
const narrow_tag = 1
const narrow_place_size = 5

inline fn are_narrow(cents: Int) -> Bool { -narrow_cents_offset <= cents < narrow_cents_offset }

// The cents are in the word's top `size` bytes.
inline fn cents_to_word(cents: Int, size: Int) -> u64 {
  require size == 8 or are_narrow(cents)
  claim cents_from_word(result, size) == cents by bits

  if size == 8 { u64.wrap(cents) } else { u64(cents + narrow_cents_offset) << 32 }
}

inline fn cents_from_word(word: u64, size: Int) -> Int {
  if size == 8 { Int.wrap(word) } else { Int(word >> 32) - narrow_cents_offset }
}

inline fn has_narrow_place(fields: Fields) -> Bool {
  fields.place < 1 << (8 * narrow_place_size - 2)
}

// Adds a record to a block.
pub inline fn encode(fields: Fields, order: Order, edit records: Buffer) {
  // With all of this known, the compiler drops most of the work.
  is_usual = are_narrow(fields.money.cents)
    and has_narrow_place(fields)
    and fields.reference.size <= 96
    and fields.merchant.size <= 96
    and fields.time_text.size <= 40
  if is_usual {
    return write(fields, order, narrow_cents_size, narrow_place_size, edit records)
  }

  cents_size = if are_narrow(fields.money.cents) { narrow_cents_size } else { 8 }
  place_size = if has_narrow_place(fields) { narrow_place_size } else { 8 }
  write(fields, order, cents_size, place_size, edit records)
}

inline fn write(
  fields: Fields,
  order: Order,
  cents_size: Int,
  place_size: Int,
  edit records: Buffer,
) {
  Fields { reference, merchant, money, time, time_text, .. } = fields
  merchant_at = if order == :by_reference { reference.size + 1 } else { 0 }
  names_size = merchant_at + merchant.size + 1 + 3
  time_at = names_size + 1 + cents_size
  tail_at = time_at + 8 + place_size
  text_at = if order == :by_reference { tail_at } else { tail_at + reference.size + 1 }
  trailer_at = text_at + time_text.size
  size = trailer_at + block.header_size(names_size)
  tag = u32(if cents_size == 8 { narrow_tag + money.cents.sign() } else { narrow_tag })
  flags = Int(fields.needs_quotes) * needs_quotes_flag
    + Int(fields.is_reference_in_other_file) * in_other_file_flag

  // Each part may spill over the next, so they're written in order.
  block.add_with(edit records, size, (edit out) => {
    if order == :by_reference { put_terminated(edit out, 0, reference) }
    put_terminated(edit out, merchant_at, merchant)
    out.store_le32(names_size - 3, money.currency | (tag << 24))
    out.store_be64(names_size + 1, cents_to_word(money.cents, cents_size))
    out.store_be64(time_at, u64((time + time_offset) * 2 + Int(place_size == 8)))
    out.store_be64(time_at + 8, u64(fields.place * 4 + flags) << (64 - 8 * place_size))
    if order == :by_amount { put_terminated(edit out, tail_at, reference) }
    if time_text.size > 0 { time_text.copy_to(edit out, text_at) }
    if names_size >= long_mark { out.store_le32(trailer_at, u32(names_size)) }
    out[size - 1] = u8(min(names_size, long_mark))
  })
}

inline fn put_terminated(edit out: [u8], at: Size, text: Padded) {
  text.copy_to(edit out, at)
  out[at + text.size] = 0
}

// A record in a buffer. `bytes` begins with it, and has at least a vector more.
pub type Record {
  bytes: [u8],
  pub readonly size: u32,
  names_size: u32,
  cents_size: u8,
  place_size: u8,
}

// Returns the record whose header is at offset `at`, if it's short and its numbers are narrow.
pub inline fn Record.usual_at(records: Buffer, at: Size) -> Record? {
  window = records.bytes[at..at + slack]
  (size, bytes) = (window[0], window[1..])
  names_size = window[size]
  is_usual = size < long_mark
    and bytes[names_size] == narrow_tag
    and bytes[Int(names_size) + narrow_cents_size + 8] & 1 == 0
  if not is_usual { return none }
  Record { bytes, size, names_size, cents_size: narrow_cents_size, place_size: narrow_place_size }
}

// Returns the record whose header is at offset `at`.
pub inline fn Record.at(records: Buffer, at: Size) -> Record {
  if Record.usual_at(records, at) is some(record) { return record }
  (start, size) = block.span_at(records.bytes, at)
  bytes = records.bytes[start..]
  last = bytes[Int(size) - 1]
  names_size = if last < long_mark { u32(last) } else { bytes.load_le32(Int(size) - 5) }
  cents_size: u8 = if bytes[names_size] == narrow_tag { narrow_cents_size } else { 8 }
  is_wide = bytes[Int(names_size) + cents_size + 8] & 1 == 1
  Record {
    bytes,
    size,
    names_size,
    cents_size,
    place_size: if is_wide { 8 } else { narrow_place_size },
  }
}

inline fn Record.time_at(self) -> Size { Int(@names_size) + 1 + @cents_size }

inline fn Record.place_and_flags(self) -> u64 {
  @bytes.load_be64(@time_at() + 8) >> (64 - 8 * Int(@place_size))
}

pub inline fn Record.names(self) -> Padded { Padded { bytes: @bytes, size: @names_size } }
pub inline fn Record.key(self) -> Padded { Padded { bytes: @bytes, size: @time_at() } }
pub inline fn Record.time(self) -> Micros { Int(@bytes.load_be64(@time_at()) >> 1) - time_offset }
pub inline fn Record.place(self) -> Size { Int(@place_and_flags() >> 2) }
pub inline fn Record.needs_quotes(self) -> Bool { @place_and_flags() & needs_quotes_flag != 0 }

pub inline fn Record.money(self) -> Money {
  bytes = @bytes[Int(@names_size) - 3..Int(@names_size) + 9]
  cents = cents_from_word(bytes.load_be64(4), @cents_size)
  Money { currency: bytes.load_le32(0) & 0xff_ffff, cents }
}

// Returns what's between the place and the size. In order by reference, that's the time's text.
pub inline fn Record.tail(self) -> Padded {
  start = @time_at() + 8 + @place_size
  Padded { bytes: @bytes[start..], size: Int(@size) - block.header_size(@names_size) - start }
}

// Splits at the first NUL, and drops it.
inline fn split_terminated(text: Padded) -> (Padded, Padded) {
  end = text.bytes.find(0) else panic("a record's text ends with NUL")
  (Padded { ..text, size: end }, Padded { bytes: text.bytes[end + 1..], size: text.size - end - 1 })
}

pub inline fn Record.fields(self, order: Order) -> Fields {
  names = Padded { bytes: @bytes, size: Int(@names_size) - 4 }
  (reference, rest) = split_terminated(if order == :by_reference { names } else { @tail() })
  Fields {
    reference,
    merchant: if order == :by_reference { rest } else { names },
    money: @money(),
    time: @time(),
    time_text: if order == :by_reference { @tail() } else { rest },
    place: @place(),
    needs_quotes: @needs_quotes(),
    is_reference_in_other_file: @place_and_flags() & in_other_file_flag != 0,
  }
}

// Payments that are compared with one another have to be in the same bucket, so their records all
// begin with the same one of these.
pub inline fn Record.bucket_key(self, order: Order) -> [u8] {
  if order == :by_amount { @key().text() } else { @bytes[..split_terminated(@names()).0.size + 1] }
}
