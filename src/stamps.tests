import random
import time
import ./samples

// Returns whether the text is a usual time.
fn expect_agrees(text: [u8]) -> Bool {
  micros = parse(text) else return false
  expect time.parse(text)?.micros() == micros
  if text.size == short_size {
    var written = [u8(0); short_size]
    put(edit written, micros)
    expect written[..] == text
  }

  true
}

test "every day of the century, and every second of an hour, is read and written" {
  set_time_limit(120s)
  for day in 0..36_525 {
    moment = Moment.from_seconds(century_start + day * day_seconds + day * 7 % day_seconds)
    expect expect_agrees(time.format(moment))
  }
}

test "a day that doesn't exist is refused" {
  for year in ["2000", "2027", "2028", "2099"] {
    for month in 0..=13 {
      for day in [0, 28, 29, 30, 31, 32] {
        text = "{year}-{month.zero_pad(2)}-{day.zero_pad(2)}T00:00:00Z"
        expect expect_agrees(text) == (time.parse(text) is not none)
      }
    }
  }
}

test "a time with any byte changed, or cut short, is read as std reads it or not at all" {
  text = "2027-01-14T20:50:50{each("Z", ".5Z", "+20:50", ".1234567891-00:01")}"
  expect expect_agrees(text)
  for at in 0..text.size {
    _ = expect_agrees(text.bytes[..at])
    var changed = copy text.bytes
    for byte in 0..256 {
      changed[at] = u8(byte)
      _ = expect_agrees(changed)
    }
  }
}

test "a fraction of over twelve digits is left to std" {
  digits = each(1..20)
  text = "2027-01-14T20:50:50.{"9".repeat(digits)}Z"
  expect expect_agrees(text) == (digits <= 12) and time.parse(text) is not none
}

test "a generated time is read as std reads it or not at all" (seed: u64) {
  var rng = random.new(seed)
  for _ in 0..50 { _ = expect_agrees(samples.any_time(edit rng)) }
}
