// The terms and lemmas for the proofs that numbers are read and written rightly.
part of decimal

spec fn byte_in(word: u64, k: Int) -> u8 {
  if 0 <= k < 8 { u8.wrap(word >> (8 * k)) } else { '0' }
}

spec fn digit_in(word: u64, k: Int) -> Int { Int(byte_in(word, k) & 15) }

spec fn pair_in(word: u64, k: Int) -> Int {
  if 0 <= k < 4 { Int(u16.wrap(word >> (16 * k))) } else { 0 }
}

// The number in a word's first `count` bytes.
spec fn value_in(word: u64, count: Int) -> Int {
  digit_in(word, count - 1)
    + 10 * digit_in(word, count - 2)
    + 100 * digit_in(word, count - 3)
    + 1000 * digit_in(word, count - 4)
    + 10_000 * digit_in(word, count - 5)
    + 100_000 * digit_in(word, count - 6)
    + 1_000_000 * digit_in(word, count - 7)
    + 10_000_000 * digit_in(word, count - 8)
}

proof fn word_has_digits(bytes: [u8], at: Int, count: Int) {
  require 0 <= at, at + 8 <= bytes.size, 1 <= count <= 8
  require every k in 0..8 { k >= count or '0' <= byte_in(bytes.load_le64(at), k) <= '9' }
  claim lines.are_digits(bytes[at..at + count])
  claim value_in(bytes.load_le64(at), count) == value_of_digits(bytes[at..at + count], 10)

  spec word = bytes.load_le64(at)
  prove every k in 0..8 { byte_in(word, k) == bytes[at + k] }

  prove every k in 0..count + 1 { value_in(word, k) == value_of_digits(bytes[at..at + k], 10) }
}

proof fn usual_amount(text: [u8], count: Int, tenths: Int, hundredths: Int) {
  require 1 <= count <= text.size, lines.are_digits(text[..count])
  require 0 <= tenths <= 9, 0 <= hundredths <= 9
  require if text.size > count { text[count] == '.' and count + 2 <= text.size <= count + 3 }
  require tenths == if text.size > count + 1 { Int(text[count + 1]) - 48 } else { 0 }
  require hundredths == if text.size > count + 2 { Int(text[count + 2]) - 48 } else { 0 }
  claim lines.unsigned_cents_in(text)
    == 100 * value_of_digits(text[..count], 10) + 10 * tenths + hundredths
}

proof fn digits_are_written(out: [u8], at: Int, digits: u64, skipped: Int) {
  spec (word, count) = ((digits | zeros) >> (8 * skipped), 8 - skipped)

  require 0 <= at, at + 8 <= out.size, digits != 0, every k in 0..8 { byte_in(digits, k) < 10 }
  require skipped == (digits | (1 << 63)).trailing_zeros() / 8, out.load_le64(at) == word

  claim out[at..at + count] == signed_decimal(value_in(digits, 8))

  prove every k in 0..8 { k >= count or '0' <= byte_in(word, k) <= '9' } by bits
  zeros_are_skipped(digits, skipped)
  prove every k in 0..8 {
    k >= count or digit_in(word, k) == digit_in(digits, k + skipped)
  }

  prove value_in(word, count) == value_in(digits, 8)
  prove byte_in(word, 0) != '0'
  word_has_digits(out, at, count)
  prove out[at] == byte_in(word, 0)
  one_decimal(out[at..at + count])
}

proof fn zeros_are_skipped(digits: u64, skipped: Int) {
  require digits != 0, skipped == (digits | (1 << 63)).trailing_zeros() / 8
  claim 0 <= skipped < 8 and byte_in(digits, skipped) != 0 by { cases skipped }
  claim every k in 0..8 { k >= skipped or byte_in(digits, k) == 0 }
}

proof fn lanes_are_divided(product: u64, low: u64, high: u64) {
  require low < 10_000, high < 10_000, product == low * 10_486 + ((high * 10_486) << 32)
  claim (product >> 20) & 0x0000_007f_0000_007f == low / 100 + ((high / 100) << 32)
}

proof fn pairs_are_joined(a: u64, b: u64, c: u64, d: u64, hundreds: u64, rest: u64) {
  spec pairs = hundreds | (rest <<% 16)

  require a < 100, b < 100, c < 100, d < 100, hundreds == a + (c << 32), rest == b + (d << 32)

  claim pair_in(pairs, 0) == a and pair_in(pairs, 1) == b
  claim pair_in(pairs, 2) == c and pair_in(pairs, 3) == d
}
