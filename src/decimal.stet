// Reads and writes numbers of up to eight digits, with all the digits in one word. The first digit
// is the word's lowest byte. The multiplications work on several lanes at once, and are meant to
// drop what runs off the top.
part proofs/decimal

import ./lines

const zeros: u64 = 0x3030_3030_3030_3030

// The most that `put` writes.
pub const max_size = 20

// Reads the first `count` bytes of a word, if they're all digits.
inline fn parse_word(word: u64, count: Int) -> u32? {
  require 1 <= count <= 8
  claim (result is not none) == every k in 0..8 { k >= count or '0' <= byte_in(word, k) <= '9' }
  claim if result is some(number) { number == value_in(word, count) }

  digits = (word ^ zeros) <<% (64 - 8 * count)
  if ((digits +% 0x7676_7676_7676_7676) | digits) & 0x8080_8080_8080_8080 != 0 { return none }
  pairs = ((digits *% (10 * 256 + 1)) >> 8) & 0x00ff_00ff_00ff_00ff
  fours = ((pairs *% (100 * 65_536 + 1)) >> 16) & 0x0000_ffff_0000_ffff
  u32((fours *% ((10_000 << 32) + 1)) >> 32)
}

// Reads the amount in the first `size` bytes of `padded`, if it has the usual form: perhaps a
// minus, up to eight digits, and up to two decimals. Others may be amounts too.
pub inline fn parse_cents(padded: [u8], size: Size) -> Int? {
  require size + 9 <= padded.size
  claim if result is some(cents) { lines.cents_in(padded[..size]) == cents }

  sign_size = Int(padded[0] == '-')
  var whole_end = size, tenths = 0, hundredths = 0
  if size >= 3 and padded[size - 3] == '.' {
    (whole_end, tenths, hundredths) =
      (size - 3, Int(padded[size - 2] ^ '0'), Int(padded[size - 1] ^ '0'))
  } else if size >= 2 and padded[size - 2] == '.' {
    (whole_end, tenths) = (size - 2, Int(padded[size - 1] ^ '0'))
  }

  count = whole_end - sign_size
  if not (1 <= count <= 8 and tenths <= 9 and hundredths <= 9) { return none }
  whole = try parse_word(padded.load_le64(sign_size), count)
  proof word_has_digits(padded, sign_size, count)
  cents = Int(whole) * 100 + tenths * 10 + hundredths
  proof usual_amount(padded[sign_size..size], count, tenths, hundredths)
  if sign_size == 1 { -cents } else { cents }
}

type Written = Int where 1 <= it <= max_size

// Writes a number at offset `at`, and returns its size. It may change eight bytes, even if the
// number is shorter.
pub inline fn put(edit out: [u8], at: Size, number: Int) -> Written {
  claim appears_at(out, signed_decimal(number), at) and result == signed_decimal(number).size
  claim out[..at] == (old out)[..at]

  if 0 < number < 100_000_000 { return put_usual(edit out, at, u64(number)) }
  put_unusual(edit out, at, number)
}

inline fn put_usual(edit out: [u8], at: Size, number: u64) -> Written {
  require 0 < number < 100_000_000
  claim appears_at(out, signed_decimal(number), at) and result == signed_decimal(number).size
  claim out[..at] == (old out)[..at]

  // Each step halves the lanes, by dividing them all with one multiplication.
  fours = (number / 10_000) | ((number % 10_000) << 32)
  digits = split_pairs(split_fours(fours))
  prove value_in(digits, 8) == number

  leading_zeros = (digits | (1 << 63)).trailing_zeros() / 8
  out.store_le64(at, (digits | zeros) >> (8 * leading_zeros))
  proof digits_are_written(out, at, digits, leading_zeros)
  8 - leading_zeros
}

inline fn split_fours(fours: u64) -> u64 {
  proved require fours & 0xffff_ffff < 10_000, fours >> 32 < 10_000
  claim every k in 0..4 { pair_in(result, k) < 100 }
  claim 100 * pair_in(result, 0) + pair_in(result, 1) == fours & 0xffff_ffff
  claim 100 * pair_in(result, 2) + pair_in(result, 3) == fours >> 32

  spec (low, high) = (fours & 0xffff_ffff, fours >> 32)
  proof lanes_are_divided(fours *% 10_486, low, high)
  hundreds = ((fours *% 10_486) >> 20) & 0x0000_007f_0000_007f
  proof pairs_are_joined(
    low / 100,
    low % 100,
    high / 100,
    high % 100,
    hundreds,
    fours -% (hundreds *% 100),
  )
  hundreds | ((fours -% (hundreds *% 100)) <<% 16)
}

inline fn split_pairs(pairs: u64) -> u64 {
  proved require every k in 0..4 { pair_in(pairs, k) < 100 }
  claim every k in 0..8 { byte_in(result, k) < 10 }
  claim every k in 0..4 {
    10 * digit_in(result, 2 * k) + digit_in(result, 2 * k + 1) == pair_in(pairs, k)
  }

  tens = ((pairs *% 103) >> 10) & 0x000f_000f_000f_000f
  tens | ((pairs -% (tens *% 10)) <<% 8)
}

fn put_unusual(edit out: [u8], at: Size, number: Int) -> Written {
  if -100_000_000 < number < 0 {
    out[at] = '-'
    return 1 + put_usual(edit out, at + 1, u64(-number))
  }

  text = "{number}"
  out[at..at + text.size].copy_from(text)
  text.size
}
