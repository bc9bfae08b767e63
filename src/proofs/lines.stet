// What a line means. Both the general reader and the quick ones are proved against this.
part of lines

pub spec fn are_digits(text: [u8]) -> Bool {
  text.size > 0 and every byte in text { '0' <= byte <= '9' }
}

// The cents in a decimal number with no sign.
pub spec fn unsigned_cents_in(text: [u8]) -> Int? {
  dot = text.find('.') else text.size
  if not are_digits(text[..dot]) { return none }
  whole = 100 * value_of_digits(text[..dot], 10)
  if dot == text.size { return whole }
  fraction = text[dot + 1..]
  if not are_digits(fraction) or any at in 2..fraction.size { fraction[at] != '0' } { return none }
  whole + 10 * (Int(fraction[0]) - 48) + if fraction.size > 1 { Int(fraction[1]) - 48 } else { 0 }
}

pub spec fn cents_in(text: [u8]) -> Int? {
  has_sign = text.size > 0 and (text[0] == '-' or text[0] == '+')
  size = try unsigned_cents_in(if has_sign { text[1..] } else { text })
  cents = if has_sign and text[0] == '-' { -size } else { size }
  if Int.min_value() <= cents <= Int.max_value() { cents } else { none }
}
