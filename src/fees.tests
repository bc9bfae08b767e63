test "a fee is a percentage, a fixed part or both" {
  expect Fee.parse("2.9%+0.30") == Fee { millionths: 29_000, fixed_cents: 30 }
  expect Fee.parse("2.9%") == Fee { millionths: 29_000 }
  expect Fee.parse(each("0.30", "0.3", "00.3000")) == Fee { fixed_cents: 30 }
  expect Fee.parse(each("0", "0%", "0.0000%+0.00")) == Fee {}
  expect Fee.parse(each("100%", "100.0000%", "0100%")) == Fee { millionths: 1_000_000 }
  expect Fee.parse("92233720368547758.07") == Fee { fixed_cents: Int.max_value() }
}

test "every fee can be written" (fee: Fee) {
  percentage = "{fee.millionths / 10_000}.{(fee.millionths % 10_000).zero_pad(4)}"
  fixed = "{fee.fixed_cents / 100}.{(fee.fixed_cents % 100).zero_pad(2)}"
  expect Fee.parse("{percentage}%+{fixed}") == fee
}

test "a fee that's malformed or out of range is refused" {
  wrong: List<Str> = [
    "", "%", "+", "free", " 1", "1 ", "1 %", "1% + 1", "1%+", "1%1", "1%%", "1%+1%", "1+1%", "1+1",
    "100.0001%", "101%", "99999999999999999999%", "1.00001%", "1.00000%", ".5%", "5.%", "1.2.3%",
    "2,9%", "1e1%", "1_0%", "+1%", "-1%", "-0%", "1.-1%", "1.+1%", "+1", "-1", "-0", "1%++1",
    "1%+-0", "1%-1", "0.301", ".30", "1.", "1%+0.001", "92233720368547758.08",
  ]
  for text in wrong { expect Fee.parse(text) is none }
}

test "the percentage ignores the sign, and is rounded up" {
  fee = Fee { millionths: 29_000, fixed_cents: 30 }
  sign = each(1, -1)
  expect fee.allowance(0) == 30 and fee.allowance(sign) == 31
  expect fee.allowance(sign * 1000) == 59 and fee.allowance(sign * 1001) == 60
}

test "one line's allowance can pass 64 bits" {
  fee = Fee { millionths: 1_000_000, fixed_cents: Int.max_value() }
  expect "{fee.allowance(Int.min_value())}" == "18446744073709551615"
}
