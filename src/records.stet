// A payment as a byte string that sorts in the order in which a round walks it. That lets one
// sorter, which only compares bytes, serve every round.
//
//   by reference   reference NUL merchant NUL currency cents | time line flag time-text size
//   by amount      merchant NUL currency cents | time line flag reference NUL time-text size
//
// The key is the part before the bar, and the last four bytes give its size. Numbers are big-endian
// with the sign bit flipped. No two records of a file tie, since their lines differ.
import ./payment { Micros, Money, Payment }

pub type Order = by_reference | by_amount

const money_size = 3 + 8
const time_line_and_flag_size = 8 + 8 + 1
const trailer_size = 4

const sign_bit: u64 = 1 << 63

fn to_sortable(number: Int) -> u64 {
  claim from_sortable(result) == number by bits

  u64.wrap(number) ^ sign_bit
}

fn from_sortable(word: u64) -> Int { Int.wrap(word ^ sign_bit) }

inline fn put_terminated(edit out: List<u8>, text: [u8]) {
  out.extend(text)
  out.push(0)
}

pub fn encode(payment: Payment, order: Order, edit out: List<u8>) {
  start = out.size
  if order == :by_reference { put_terminated(edit out, payment.reference) }
  put_terminated(edit out, payment.merchant)
  out.extend(payment.money.currency)
  out.put_be64(to_sortable(payment.money.cents))
  key_size = out.size - start

  out.put_be64(to_sortable(payment.time))
  out.put_be64(u64(payment.line))
  out.push(u8(payment.is_reference_in_other_file))
  if order == :by_amount { put_terminated(edit out, payment.reference) }
  out.extend(payment.time_text)
  out.put_le32(u32(key_size))
}

pub inline fn key_of(record: [u8]) -> [u8] {
  record[..Int(record.load_le32(record.size - trailer_size))]
}

pub inline fn time_of(record: [u8]) -> Micros {
  from_sortable(record.load_be64(key_of(record).size))
}

// Splits at the first NUL, and drops it.
inline fn split_terminated(bytes: [u8]) -> ([u8], [u8]) {
  end = bytes.find(0) else panic("a record's text ends with NUL")
  (bytes[..end], bytes[end + 1..])
}

pub fn decode(record: [u8], order: Order) -> Payment {
  key_size = key_of(record).size
  money_at = key_size - money_size
  names = record[..money_at - 1]
  tail = record[key_size + time_line_and_flag_size..record.size - trailer_size]
  (reference, rest) = split_terminated(if order == :by_reference { names } else { tail })
  Payment {
    line: Int(record.load_be64(key_size + 8)),
    reference,
    merchant: if order == :by_reference { rest } else { names },
    money: Money {
      currency: [record[money_at], record[money_at + 1], record[money_at + 2]],
      cents: from_sortable(record.load_be64(money_at + 3)),
    },
    time: time_of(record),
    time_text: if order == :by_reference { tail } else { rest },
    is_reference_in_other_file: record[key_size + 16] == 1,
  }
}

// Payments that are compared with one another have to be in the same bucket, so their records all
// begin with the same one of these.
pub fn bucket_key(payment: Payment, order: Order) -> List<u8> {
  var record = List<u8>()
  encode(payment, order, edit record)
  record.truncate(
    if order == :by_reference { payment.reference.size + 1 } else { key_of(record).size }
  )
  record
}

// This is for records in order by reference. An empty list is no record.
pub fn share_reference(record: [u8], other: [u8]) -> Bool {
  (reference, _) = split_terminated(record)
  not reference.is_empty() and other.starts_with(record[..reference.size + 1])
}
