// The terms and lemmas for the proof that a usual amount is read rightly.
part of decimal

spec fn byte_in(word: u64, k: Int) -> u8 {
  if 0 <= k < 8 { u8.wrap(word >> (8 * k)) } else { '0' }
}

spec fn digit_in(word: u64, k: Int) -> Int { Int(byte_in(word, k) & 15) }

// The number in a word's first `count` bytes.
spec fn value_in(word: u64, count: Int) -> Int {
  digit_in(word, count - 1)
    + 10 * digit_in(word, count - 2)
    + 100 * digit_in(word, count - 3)
    + 1000 * digit_in(word, count - 4)
    + 10_000 * digit_in(word, count - 5)
    + 100_000 * digit_in(word, count - 6)
    + 1_000_000 * digit_in(word, count - 7)
    + 10_000_000 * digit_in(word, count - 8)
}

proof fn word_has_digits(bytes: [u8], at: Int, count: Int) {
  require 0 <= at, at + 8 <= bytes.size, 1 <= count <= 8
  require every k in 0..8 { k >= count or '0' <= byte_in(bytes.load_le64(at), k) <= '9' }
  claim lines.are_digits(bytes[at..at + count])
  claim value_in(bytes.load_le64(at), count) == value_of_digits(bytes[at..at + count], 10)

  spec word = bytes.load_le64(at)
  prove every k in 0..8 { byte_in(word, k) == bytes[at + k] } by { cases k }
  prove every k in 0..count {
    '0' <= bytes[at + k] <= '9' and digit_in(word, k) == bytes[at + k] - 48
  }

  prove every k in 0..count {
    value_in(word, k + 1) == 10 * value_in(word, k) + digit_in(word, k)
  } by {
    cases k
  }

  prove every k in 0..count + 1 { value_in(word, k) == value_of_digits(bytes[at..at + k], 10) }
}

proof fn usual_amount(text: [u8], count: Int, tenths: Int, hundredths: Int) {
  require 1 <= count <= text.size, lines.are_digits(text[..count])
  require 0 <= tenths <= 9, 0 <= hundredths <= 9
  require if text.size > count { text[count] == '.' and count + 2 <= text.size <= count + 3 }
  require tenths == if text.size > count + 1 { Int(text[count + 1]) - 48 } else { 0 }
  require hundredths == if text.size > count + 2 { Int(text[count + 2]) - 48 } else { 0 }
  claim lines.unsigned_cents_in(text)
    == 100 * value_of_digits(text[..count], 10) + 10 * tenths + hundredths

  prove every at in 0..count { text[at] != '.' } by { prove text[..count][at] == text[at] }
  prove (text.find('.') else text.size) == count
}
