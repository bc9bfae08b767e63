// A payment as a byte string that sorts in the order in which a round walks it. That lets one
// sort, which only compares bytes, serve every round.
//
//   by reference   reference NUL merchant NUL currency | cents | time place time-text size
//   by amount      merchant NUL currency | cents | time place reference NUL time-text size
//
// The *names* are the part before the first bar, and the record ends with their size. The *key* is
// the part before the second. No two records of a file tie, since their places differ.
//
// Every byte goes to disk and back, so the numbers take no more than they need:
// - The cents follow a byte that grows with their sign and size.
// - The time's eight bytes end with four bits that give the place's size.
// - The place ends with two flags.
// - The time's text is left out if it can be written again from the time.
import ./block { long_mark }
import ./buffer { Buffer, Padded }
import ./payment { Currency, Micros, Money, Payment }
import ./stamps

pub type Order = by_reference | by_amount

const time_offset = 1 << 58
const needs_quotes_flag = 1
const in_other_file_flag = 2

// What a record holds. `needs_quotes` may be true even if neither name needs them.
pub data Fields {
  reference: Padded,
  merchant: Padded,
  money: Money,
  time: Micros,
  time_text: Padded,
  place: Size,
  needs_quotes: Bool,
  is_reference_in_other_file: Bool = false,
}

pub fn Fields.of(payment: Payment) -> Fields {
  text = payment.time_text
  is_short = text.size == stamps.short_size and stamps.parse(text) == payment.time
  Fields {
    reference: Padded.of(payment.reference),
    merchant: Padded.of(payment.merchant),
    money: payment.money,
    time: payment.time,
    time_text: Padded.of(if is_short { text[..0] } else { text }),
    place: payment.line,
    needs_quotes: true,
    is_reference_in_other_file: payment.is_reference_in_other_file,
  }
}

type ByteCount = Int where 1 <= it <= 8

inline fn bytes_needed(number: u64) -> ByteCount { ((number | 1).bit_width() + 7) / 8 }

inline fn put_low_bytes(edit out: [u8], at: Size, number: u64, count: ByteCount) {
  out.store_be64(at, number <<% (64 - 8 * count))
}

inline fn load_bytes(bytes: [u8], at: Size, count: ByteCount) -> u64 {
  bytes.load_be64(at) >> (64 - 8 * count)
}

// Adds a record to a block.
pub inline fn encode(fields: Fields, order: Order, edit records: Buffer) {
  Fields { reference, merchant, money, time, time_text, .. } = fields
  sign = money.cents >> 63
  cents_size = bytes_needed(u64.wrap(money.cents ^ sign))
  place = u64(
    fields.place * 4
      + Int(fields.needs_quotes) * needs_quotes_flag
      + Int(fields.is_reference_in_other_file) * in_other_file_flag
  )
  place_size = bytes_needed(place)

  merchant_at = if order == :by_reference { reference.size + 1 } else { 0 }
  names_size = merchant_at + merchant.size + 1 + 3
  time_at = names_size + 1 + cents_size
  tail_at = time_at + 8 + place_size
  text_at = if order == :by_reference { tail_at } else { tail_at + reference.size + 1 }
  trailer_at = text_at + time_text.size
  size = trailer_at + block.header_size(names_size)

  // Each part may spill over the next, so they're written in order.
  start = block.add_header(edit records, size)
  edit out = records.bytes[start..]
  if order == :by_reference { put_terminated(edit out, 0, reference) }
  put_terminated(edit out, merchant_at, merchant)
  for index in 0..3 { out[names_size - 3 + index] = money.currency[index] }
  out[names_size] = u8.wrap((0x7f + cents_size) ^ sign)
  put_low_bytes(edit out, names_size + 1, u64.wrap(money.cents), cents_size)
  out.store_be64(time_at, (u64(time + time_offset) << 4) | u64(place_size - 1))
  put_low_bytes(edit out, time_at + 8, place, place_size)
  if order == :by_amount { put_terminated(edit out, tail_at, reference) }
  if time_text.size > 0 { time_text.copy_to(edit out, text_at) }
  if names_size >= long_mark { out.store_le32(trailer_at, u32(names_size)) }
  out[size - 1] = u8(min(names_size, long_mark))
}

inline fn put_terminated(edit out: [u8], at: Size, text: Padded) {
  text.copy_to(edit out, at)
  out[at + text.size] = 0
}

// A record in a buffer. `bytes` begins with it, and goes on to the buffer's end.
pub type Record { bytes: [u8], pub readonly size: u32, names_size: u32 }

// Returns the record whose header is at offset `at`.
pub inline fn Record.at(records: Buffer, at: Size) -> Record {
  (start, size) = block.span_at(records.bytes, at)
  bytes = records.bytes[start..]
  last = bytes[Int(size) - 1]
  Record {
    bytes,
    size,
    names_size: if last < long_mark { last } else { bytes.load_le32(Int(size) - 5) },
  }
}

inline fn Record.cents_sign(self) -> Int { Int(@bytes[@names_size] >> 7) - 1 }

inline fn Record.cents_size(self) -> ByteCount {
  ((Int(@bytes[@names_size]) ^ @cents_sign()) & 7) + 1
}

inline fn Record.time_at(self) -> Size { Int(@names_size) + 1 + @cents_size() }
inline fn Record.place_size(self) -> ByteCount { Int(@bytes.load_be64(@time_at()) & 7) + 1 }
inline fn Record.place_and_flags(self) -> u64 { load_bytes(@bytes, @time_at() + 8, @place_size()) }

pub inline fn Record.names(self) -> Padded { Padded { bytes: @bytes, size: @names_size } }
pub inline fn Record.key(self) -> Padded { Padded { bytes: @bytes, size: @time_at() } }
pub inline fn Record.time(self) -> Micros { Int(@bytes.load_be64(@time_at()) >> 4) - time_offset }
pub inline fn Record.place(self) -> Size { Int(@place_and_flags() >> 2) }
pub inline fn Record.needs_quotes(self) -> Bool { @place_and_flags() & needs_quotes_flag != 0 }

pub inline fn Record.money(self) -> Money {
  (at, sign) = (Int(@names_size), u64.wrap(@cents_sign()))
  currency: Currency = [@bytes[at - 3], @bytes[at - 2], @bytes[at - 1]]
  cents = ((@bytes.load_be64(at + 1) ^ sign) >> (64 - 8 * @cents_size())) ^ sign
  Money { currency, cents: Int.wrap(cents) }
}

// Returns what's between the place and the size. In order by reference, that's the time's text.
pub inline fn Record.tail(self) -> Padded {
  start = @time_at() + 8 + @place_size()
  Padded { bytes: @bytes[start..], size: Int(@size) - block.header_size(@names_size) - start }
}

// Splits at the first NUL, and drops it.
inline fn split_terminated(text: Padded) -> (Padded, Padded) {
  end = text.bytes.find(0) else panic("a record's text ends with NUL")
  (Padded { ..text, size: end }, Padded { bytes: text.bytes[end + 1..], size: text.size - end - 1 })
}

pub inline fn Record.fields(self, order: Order) -> Fields {
  names = Padded { bytes: @bytes, size: Int(@names_size) - 4 }
  (reference, rest) = split_terminated(if order == :by_reference { names } else { @tail() })
  Fields {
    reference,
    merchant: if order == :by_reference { rest } else { names },
    money: @money(),
    time: @time(),
    time_text: if order == :by_reference { @tail() } else { rest },
    place: @place(),
    needs_quotes: @needs_quotes(),
    is_reference_in_other_file: @place_and_flags() & in_other_file_flag != 0,
  }
}

// Payments that are compared with one another have to be in the same bucket, so their records all
// begin with the same one of these.
pub inline fn Record.bucket_key(self, order: Order) -> [u8] {
  if order == :by_amount { @key().text() } else { @bytes[..split_terminated(@names()).0.size + 1] }
}
