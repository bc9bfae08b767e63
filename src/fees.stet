// The most that may be kept from each gateway line.
import ./lines

const million = 1_000_000

// A percentage with four decimals is a whole number of millionths.
pub type Millionths = Int where 0 <= it <= million
pub type FixedCents = Int where it >= 0

pub data Fee { millionths: Millionths = 0, fixed_cents: FixedCents = 0 }

// Reads a fee such as 2.9%+0.30, 2.9% or 0.30.
pub fn Fee.parse(text: Str) -> Fee? {
  (percentage, some(rest)) = text.cut('%') else return Fee { fixed_cents: try parse_fixed(text) }
  Fee {
    millionths: try parse_percentage(percentage),
    fixed_cents: if rest.is_empty() { 0 } else { try parse_fixed(try rest.strip_prefix("+")) },
  }
}

fn parse_percentage(text: Str) -> Millionths? {
  (whole, fraction) = text.cut('.')
  decimals = fraction else "0"
  if whole.is_empty() or not (1 <= decimals.size <= 4) { return none }
  Millionths.of(try "{whole}{decimals.pad_end(4, '0')}".parse_digits(10))
}

// An export's amount may have a sign, and this may not.
fn parse_fixed(text: Str) -> FixedCents? {
  if not (try text.get(0)).is_digit() { return none }
  FixedCents.of(try lines.parse_cents(text))
}

pub spec fn Fee.allowed_on(self, cents: Int) -> Int {
  (max(cents, -cents) * @millionths).ceil_div(1_000_000) + @fixed_cents
}

// What one gateway line allows.
pub fn Fee.allowance(self, cents: Int) -> i128 {
  claim result == @allowed_on(cents)
  claim never panics

  // Rounding up never allows more than the whole amount, or anything on a fee of 0%.
  claim 0 <= result - @fixed_cents <= if @millionths == 0 { 0 } else { max(cents, -cents) }

  (i128(cents).abs() * @millionths + (million - 1)) / million + @fixed_cents
}
