// A payment as a byte string that sorts in the order in which a round walks it. That lets one
// sort, which only compares bytes, serve every round.
//
//   by reference   reference NUL merchant NUL currency | cents | time place time-text size
//   by amount      merchant NUL currency | cents | time place reference NUL time-text size
//
// The *names* are the part before the first bar, and the record ends with their size. The *key* is
// the part before the second. No two records of a file tie, since their places differ.
//
// Every byte goes to disk and back, so two of the numbers are narrow unless they need eight bytes:
// - The cents follow a tag, which says if they're below, within or above the narrow range.
// - The time's last bit is set if the place is wide.
// - The place ends with two flags.
// - The time's text is left out if it can be written again from the time.
part proofs/records

import ./block { byte_of, end_at, long_mark, string_at }
import ./buffer { Buffer, Padded, slack }
import ./payment { Micros, Money, Payment }
import ./stamps

pub type Order = by_reference | by_amount

const time_offset = 1 << 58
const needs_quotes_flag = 1
const in_other_file_flag = 2

// What a record holds. `needs_quotes` may be true even if neither name needs them.
pub data Fields {
  reference: Padded,
  merchant: Padded,
  money: Money,
  time: Micros,
  time_text: Padded,
  place: Size,
  needs_quotes: Bool,
  is_reference_in_other_file: Bool = false,  // other_file.stet has the rule
}

pub fn Fields.of(payment: Payment) -> Fields {
  claim result.reference.string() == payment.reference
    and result.merchant.string() == payment.merchant
  claim result.money == payment.money
    and result.time == payment.time
    and result.place == payment.place
  claim result.time_text.string() == payment.time_text
    or (result.time_text.size == 0 and stamps.is_short_text_of(payment.time_text, payment.time))

  text = payment.time_text
  is_short = text.size == stamps.short_size and stamps.parse(text) == payment.time
  Fields {
    reference: Padded.of(payment.reference),
    merchant: Padded.of(payment.merchant),
    money: payment.money,
    time: payment.time,
    time_text: Padded.of(if is_short { text[..0] } else { text }),
    place: payment.place,
    needs_quotes: true,
  }
}

const narrow_cents_size = 4
const narrow_cents_offset = 1 << 31
const narrow_tag = 1
const narrow_place_size = 5

inline fn are_narrow(cents: Int) -> Bool { -narrow_cents_offset <= cents < narrow_cents_offset }

// Returns a number of `size` bytes.
inline fn cents_to_number(cents: Int, size: Int) -> u64 {
  require size == 8 or are_narrow(cents)
  claim cents_from_number(result, size) == cents by bits

  if size == 8 { u64.wrap(cents) } else { u64(cents + narrow_cents_offset) }
}

inline fn cents_from_number(number: u64, size: Int) -> Int {
  if size == 8 { Int.wrap(number) } else { Int(u32.wrap(number)) - narrow_cents_offset }
}

// Writes a number of `size` bytes, and may change eight.
inline fn put_number(edit out: [u8], at: Size, number: u64, size: Int) {
  proved require size == 4 or size == 5 or size == 8
  claim at + 8 <= out.size and out[..at] == (old out)[..at] and number_of(out, at, size) == number

  out.store_be64(at, number << (64 - 8 * size))
  proof top_of_word(out, at, size)
}

inline fn number_at(bytes: [u8], at: Size, size: Int) -> u64 {
  proved require size == 4 or size == 5 or size == 8
  claim result == number_of(bytes, at, size)

  word = bytes.load_be64(at)
  word >> (64 - 8 * size)
}

inline fn has_narrow_place(fields: Fields) -> Bool {
  fields.place < 1 << (8 * narrow_place_size - 2)
}

// Adds a record to a block.
pub inline fn encode(fields: Fields, order: Order, edit records: Buffer) {
  claim adds_record(old records, records, fields, order)

  // With all of this known, the compiler drops most of the work.
  is_usual = are_narrow(fields.money.cents)
    and has_narrow_place(fields)
    and fields.reference.size <= 96
    and fields.merchant.size <= 96
    and fields.time_text.size <= 40
  if is_usual {
    return write(fields, order, narrow_cents_size, narrow_place_size, edit records)
  }

  cents_size = if are_narrow(fields.money.cents) { narrow_cents_size } else { 8 }
  place_size = if has_narrow_place(fields) { narrow_place_size } else { 8 }
  write(fields, order, cents_size, place_size, edit records)
}

inline fn write(
  fields: Fields,
  order: Order,
  cents_size: Int,
  place_size: Int,
  edit records: Buffer,
) {
  proved require are_sizes_for(fields, cents_size, place_size)
  claim adds_record(old records, records, fields, order)

  Fields { reference, merchant, time_text, .. } = fields
  merchant_at = if order == :by_reference { reference.size + 1 } else { 0 }
  names_size = merchant_at + merchant.size + 1 + 3
  tail_at = names_size + 1 + cents_size + 8 + place_size
  text_at = if order == :by_reference { tail_at } else { tail_at + reference.size + 1 }
  trailer_at = text_at + time_text.size
  size = trailer_at + block.header_size(names_size)

  // Each part may spill over the next, so they're written in order.
  spec var record: [u8] = []
  block.add_with(edit records, size, (edit out) => {
    put_names(edit out, fields, order)
    spec named = out
    put_numbers(edit out, names_size, fields, cents_size, place_size)
    spec numbered = out
    put_tail(edit out, tail_at, fields, order)
    spec tailed = out
    put_trailer(edit out, trailer_at, names_size)
    proof parts_read_back(named, numbered, tailed, out, fields, order, cents_size, place_size)
    spec record = out[..size]
  })

  prove string_at(records.bytes, old records.size) == record
}

inline fn put_names(edit out: [u8], fields: Fields, order: Order) {
  claim appears_at(out, names_for(fields, order), 0)
    and fields.merchant.size <= fields.merchant.bytes.size
  claim order == :by_amount or fields.reference.size <= fields.reference.bytes.size

  merchant_at = if order == :by_reference { fields.reference.size + 1 } else { 0 }
  if order == :by_reference { put_terminated(edit out, 0, fields.reference) }
  put_terminated(edit out, merchant_at, fields.merchant)
}

// Writes from the currency to the place.
inline fn put_numbers(
  edit out: [u8],
  names_size: Size,
  fields: Fields,
  cents_size: Int,
  place_size: Int,
) {
  proved require are_sizes_for(fields, cents_size, place_size)
  claim has_numbers(out, names_size, fields, cents_size, place_size)
  claim out[..names_size - 3] == (old out)[..names_size - 3]

  Fields { money, time, place, .. } = fields
  time_at = names_size + 1 + cents_size
  tag = u32(if cents_size == 8 { narrow_tag + money.cents.sign() } else { narrow_tag })
  flags = Int(fields.needs_quotes) * needs_quotes_flag
    + Int(fields.is_reference_in_other_file) * in_other_file_flag
  out.store_le32(names_size - 3, money.currency | (tag << 24))
  prove currency_at(out, names_size) == money.currency and out[names_size] == tag
  put_number(edit out, names_size + 1, cents_to_number(money.cents, cents_size), cents_size)
  spec with_cents = out
  put_number(edit out, time_at, u64((time + time_offset) * 2 + Int(place_size == 8)), 8)
  spec with_time = out
  put_number(edit out, time_at + 8, u64(place * 4 + flags), place_size)
  prove out[names_size + 1..time_at] == with_cents[names_size + 1..time_at]
  prove out[time_at..time_at + 8] == with_time[time_at..time_at + 8]
}

inline fn put_tail(edit out: [u8], at: Size, fields: Fields, order: Order) {
  proved require at <= out.size
  claim appears_at(out, tail_for(fields, order), at) and out[..at] == (old out)[..at]
  claim fields.time_text.size <= fields.time_text.bytes.size
  claim order == :by_reference or fields.reference.size <= fields.reference.bytes.size

  text_at = if order == :by_reference { at } else { at + fields.reference.size + 1 }
  if order == :by_amount { put_terminated(edit out, at, fields.reference) }
  if fields.time_text.size > 0 { fields.time_text.copy_to(edit out, text_at) }
}

inline fn put_trailer(edit out: [u8], at: Size, names_size: Size) {
  spec end = at + trailer_size(names_size)
  claim end <= out.size and out[..at] == (old out)[..at] and names_size_of(out[..end]) == names_size

  if names_size >= long_mark { out.store_le32(at, u32(names_size)) }
  out[at + block.header_size(names_size) - 1] = u8(min(names_size, long_mark))
}

inline fn put_terminated(edit out: [u8], at: Size, text: Padded) {
  claim text.size <= text.bytes.size and appears_at(out, text.string() + [0], at)
  claim out[..at] == (old out)[..at]

  text.copy_to(edit out, at)
  out[at + text.size] = 0
}

// A record in a buffer. `bytes` begins with it, and has at least a vector more.
pub type Record {
  bytes: [u8],
  pub readonly size: u32,
  names_size: u32,
  cents_size: u8,
  place_size: u8,
}
  claim @size <= @bytes.size and is_whole(@bytes[..@size])
  claim @names_size == names_size_of(@bytes[..@size])
  claim @cents_size == cents_size_of(@bytes[..@size])
  claim @place_size == place_size_of(@bytes[..@size])

// The record's own bytes, for proofs.
pub spec fn Record.string(self) -> [u8] { @bytes[..@size] }

// What a usual record has after its names, apart from its tail.
const usual_numbers_size = 1 + narrow_cents_size + 8 + narrow_place_size

// Returns the record whose header is at offset `at`, if it's short and its numbers are narrow.
pub inline fn Record.usual_at(records: Buffer, at: Size) -> Record? {
  claim if result is some(record) { record.string() == string_at(records.bytes, at) }

  window = records.bytes[at..at + slack]
  (size, bytes) = (window[0], window[1..])
  names_size = window[size]
  is_usual = size < long_mark
    and Int(names_size) + usual_numbers_size < size
    and bytes[names_size] == narrow_tag
    and bytes[Int(names_size) + narrow_cents_size + 8] & 1 == 0
  if not is_usual { return none }
  Record { bytes, size, names_size, cents_size: narrow_cents_size, place_size: narrow_place_size }
}

// Returns the record whose header is at offset `at`.
pub inline fn Record.at(records: Buffer, at: Size) -> Record {
  claim result.string() == string_at(records.bytes, at)

  if Record.usual_at(records, at) is some(record) { return record }
  (start, size) = block.span_at(records.bytes, at)
  bytes = records.bytes[start..]
  last = bytes[Int(size) - 1]
  names_size = if last < long_mark { u32(last) } else { bytes.load_le32(Int(size) - 5) }
  cents_size: u8 = if bytes[names_size] == narrow_tag { narrow_cents_size } else { 8 }
  is_wide = bytes[Int(names_size) + cents_size + 8] & 1 == 1
  place_size: u8 = if is_wide { 8 } else { narrow_place_size }
  numbers_end = Int(names_size) + 1 + cents_size + 8 + place_size
  if numbers_end + block.header_size(names_size) > size { panic("a record holds all its parts") }
  Record { bytes, size, names_size, cents_size, place_size }
}

inline fn Record.time_at(self) -> Size { Int(@names_size) + 1 + @cents_size }

inline fn Record.place_and_flags(self) -> u64 {
  claim result == place_and_flags_of(@string())

  number_at(@bytes, @time_at() + 8, @place_size)
}

pub inline fn Record.names(self) -> Padded {
  claim result.string() == full_names_of(@string())

  Padded { bytes: @bytes, size: @names_size }
}

pub inline fn Record.key(self) -> Padded {
  claim result.string() == key_of(@string()) and result.size == key_of(@string()).size

  Padded { bytes: @bytes, size: @time_at() }
}

pub inline fn Record.time(self) -> Micros {
  claim result == time_of(@string())

  Int(number_at(@bytes, @time_at(), 8) >> 1) - time_offset
}

pub inline fn Record.place(self) -> Size {
  claim result == place_and_flags_of(@string()) / 4

  Int(@place_and_flags() >> 2)
}

pub inline fn Record.needs_quotes(self) -> Bool { @place_and_flags() & needs_quotes_flag != 0 }

// Sets `is_reference_in_other_file` in the record whose header is at offset `at`.
pub fn flag_in_other_file(edit records: Buffer, at: Size) {
  record = Record.at(records, at)
  flags_at = block.span_at(records.bytes, at).0 + record.time_at() + 8 + record.place_size - 1
  records.bytes[flags_at] |= in_other_file_flag
}

pub inline fn Record.money(self) -> Money {
  claim result.currency == currency_at(@string(), @names_size)
    and result.cents == cents_of(@string())

  bytes = @bytes[Int(@names_size) - 3..Int(@names_size) + 9]
  cents = cents_from_number(number_at(bytes, 4, @cents_size), @cents_size)
  Money { currency: bytes.load_le32(0) & 0xff_ffff, cents }
}

// Returns what's between the place and the size. In order by reference, that's the time's text.
pub inline fn Record.tail(self) -> Padded {
  claim result.string() == tail_of(@string()) and result.size <= result.bytes.size

  start = @time_at() + 8 + @place_size
  Padded { bytes: @bytes[start..], size: Int(@size) - block.header_size(@names_size) - start }
}

// Splits at the first NUL, and drops it.
inline fn split_terminated(text: Padded) -> (Padded, Padded) {
  claim result.0.string() == before_nul(text.string())
    and result.1.string() == after_nul(text.string())

  end = text.bytes.find(0) else panic("a record's text ends with NUL")
  (Padded { ..text, size: end }, Padded { bytes: text.bytes[end + 1..], size: text.size - end - 1 })
}

pub inline fn Record.fields(self, order: Order) -> Fields {
  claim reads_as(@string(), result, order)

  names = Padded { bytes: @bytes, size: Int(@names_size) - 4 }
  (reference, rest) = split_terminated(if order == :by_reference { names } else { @tail() })
  Fields {
    reference,
    merchant: if order == :by_reference { rest } else { names },
    money: @money(),
    time: @time(),
    time_text: if order == :by_reference { @tail() } else { rest },
    place: @place(),
    needs_quotes: @needs_quotes(),
    is_reference_in_other_file: @place_and_flags() & in_other_file_flag != 0,
  }
}

// Payments that are compared with one another have to be in the same bucket, so their records all
// begin with the same one of these.
pub inline fn Record.bucket_key(self, order: Order) -> [u8] {
  if order == :by_amount { @key().text() } else { @bytes[..split_terminated(@names()).0.size + 1] }
}
