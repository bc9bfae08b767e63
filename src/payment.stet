// What the program knows about one payment.

pub type Side = gateway | settlement

// Three capital letters, with the first in the lowest byte.
pub type Currency = u32 where it < 1 << 24

pub fn currency_of(letters: [u8]) -> Currency {
  require letters.size == 3

  u32(letters[0]) + u32(letters[1]) * 256 + u32(letters[2]) * 65_536
}

// Microseconds since 1970, in a range that covers the years 0 to 9999.
pub type Micros = Int where -(1 << 58) <= it <= 1 << 58

pub data Money { currency: Currency, cents: Int }

// The text fields are CSV cells without their outer quotes, so a quote in one is still doubled.
// None of them has a NUL byte.
pub data Payment {
  place: Size,  // which line it is, as places.stet explains
  reference: [u8],
  merchant: [u8],
  money: Money,
  time: Micros,
  time_text: [u8],
}
