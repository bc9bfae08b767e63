import random
import ./lines
import ./samples

fn expect_written(number: Int) {
  var out = [u8(0); 1 + max_size]
  end = 1 + put(edit out, 1, number)
  expect out[1..end] == "{number}".bytes
}

test "any number is written as std writes it" (number: Int, shift: u8) {
  expect_written(number >> (shift % 64))
}

test "every group of four digits is written as std writes it, in each place" {
  for group in 0..=10_000 {
    for number in [group, group * 10_000, group * 10_001, -group * 10_000] {
      expect_written(number)
    }
  }

  expect_written(Int.min_value())
}

// Returns whether the amount has the usual form.
fn expect_agrees(text: [u8]) -> Bool {
  cents = parse_cents(concat([text, "-11111111"]), text.size) else return false
  expect lines.parse_cents(text) == cents
  true
}

test "an amount with any byte changed, or cut short, is read as any other is or not at all" {
  text = each("7", "0.5", "19.99", "-0.05", "-98765432.10", "12345678")
  expect expect_agrees(text)
  for at in 0..text.size {
    _ = expect_agrees(text.bytes[..at])
    var changed = copy text.bytes
    for byte in 0..256 {
      changed[at] = u8(byte)
      _ = expect_agrees(changed)
    }
  }
}

test "a generated amount is read as the general reader would or not at all" (seed: u64) {
  var rng = random.new(seed)
  for _ in 0..50 { _ = expect_agrees(samples.any_amount(edit rng)) }
}
