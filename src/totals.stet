// Counts lines and cents for each currency: once as they're read, and again as they're written.
import ./payment { Currency, Money, Side }

pub type Outcome = exact | explained | differing | probable | ambiguous | missing | rejected

pub const outcome_count = 7

// Each amount fits in an Int, so no file is long enough to overflow their sum.
data Tally { lines: Int = 0, cents: i128 = 0 }

// One currency in one file. `results` has a tally for each outcome.
data Account {
  input: Tally = Tally {},
  results: [Tally; outcome_count] = [Tally {}; outcome_count],
}

fn Account.is_balanced(self) -> Bool {
  @results.sum(tally => tally.lines) == @input.lines
    and @results.sum(tally => tally.cents) == @input.cents
}

// Currencies are numbered from 1, in alphabetical order. Lines whose money couldn't be read are
// counted under number 0, with no cents.
const currency_count = 1 + 26 * 26 * 26

fn currency_number(currency: Currency) -> u16 {
  if currency == 0 { return 0 }
  var number = 0
  for letter in currency.le_bytes()[..3] { number = number * 26 + Int(letter - 'A') }
  u16(1 + number)
}

fn currency_name(number: Int) -> Text {
  if number == 0 { return "" }
  [26 * 26, 26, 1].map(place => u8('A' + (number - 1) / place % 26)).utf8_lossy()
}

// A tally is named by its currency, its side and its heading, which is an outcome or this.
const input_heading = outcome_count

inline fn tally_id(currency: Currency, side: Side, heading: Int) -> u32 {
  (currency << 4) | u32(Int(side) * 8 + heading)
}

data Posting { id: u32 = 0, lines: u32 = 0, cents: Int = 0 }

const slot_count = 256

// For each side, a payment's mark is added when it's read and subtracted when its row is written.
// Lines and cents would still balance if one payment were lost and another of that amount doubled.
type Marks = [u64; 2]

inline fn mark_of(place: Size) -> u64 {
  spread = u64(place + 1) *% 0x9e37_79b9_7f4a_7c15
  (spread ^ (spread >> 32)) *% 0xd6e8_feb8_6659_fd93
}

// The lines that a lane has handled. Unlike totals of its own, these take the same memory however
// many currencies there are. Each slot sums the first tally that comes to it, and lines that don't
// fit there go in `others`.
pub type Postings { slots: [Posting; slot_count], others: List<Posting>, marks: Marks = [0; 2] }

pub fn Postings.new() -> Postings { Postings { slots: [Posting {}; slot_count], others: [] } }

pub fn Postings.clear(edit self) {
  @slots.fill(Posting {})
  @others.clear()
  @marks = [0; 2]
}

inline fn Postings.add(edit self, side: Side, heading: Int, money: Money?) {
  id = tally_id(money?.currency else 0, side, heading)
  cents = money?.cents else 0
  index = (id *% 0x9e37_79b1) >> 24
  edit slot = @slots[index]
  if slot.id == id and slot.cents.checked_add(cents) is some(sum) {
    slot.lines += 1
    slot.cents = sum
  } else {
    @add_new(index, Posting { id, lines: 1, cents })
  }
}

fn Postings.add_new(edit self, index: Int, posting: Posting) {
  if @slots[index].lines == 0 { @slots[index] = posting } else { @others.push(posting) }
}

pub inline fn Postings.count_input(edit self, side: Side, money: Money?) {
  @add(side, input_heading, money)
}

pub inline fn Postings.count_result(edit self, side: Side, outcome: Outcome, money: Money?) {
  @add(side, Int(outcome), money)
}

// Counts a payment as input. A line that's rejected has no mark, since it's never sorted.
pub inline fn Postings.count_read(edit self, side: Side, money: Money, place: Size) {
  @count_input(side, money)
  @marks[Int(side)] +%= mark_of(place)
}

pub inline fn Postings.count_written(
  edit self,
  side: Side,
  outcome: Outcome,
  money: Money,
  place: Size,
) {
  @count_result(side, outcome, money)
  @marks[Int(side)] -%= mark_of(place)
}

// Each currency that's been seen has an account for each side, at its number.
pub type Totals { currencies: List<Box<[Account; 2]>?>, marks: Marks = [0; 2] }

pub fn Totals.new() -> Totals {
  Totals { currencies: List.filled_by(currency_count, _ => none) }
}

pub fn Totals.add_all(edit self, postings: Postings) {
  for posting in postings.slots {
    if posting.lines > 0 { @add(posting) }
  }

  for posting in postings.others { @add(posting) }
  for side, mark in postings.marks { @marks[side] +%= mark }
}

fn Totals.add(edit self, posting: Posting) {
  edit slot = @currencies[currency_number(posting.id / 16)]
  if slot is none { slot = Box.of([Account {}; 2]) }
  edit accounts = slot else panic("the slot has just been filled")
  edit account = accounts.value[posting.id / 8 % 2]
  heading = posting.id % 8
  edit tally = if heading == input_heading { account.input } else { account.results[heading] }
  tally.lines += posting.lines
  tally.cents += posting.cents
}

// Visits the accounts in order of currency, and then of side.
fn Totals.each_account<E>(self, visit: fn(Int, Side, Account) fails E) {
  for number, slot in @currencies {
    accounts = slot else continue
    for side in Side.all { visit(number, side, accounts.value[Int(side)]) }
  }
}

// Whether each currency's results add back to its input, in both files, and each payment that was
// read has been written once.
pub fn Totals.is_balanced(self) -> Bool {
  @marks == [0; 2]
    and @currencies.all(
      slot => slot is not some(accounts) or accounts.value.all(account => account.is_balanced())
    )
}

pub fn Totals.lines(self, side: Side, outcome: Outcome) -> Int {
  var lines = 0
  @each_account((_, owner, account) => {
    if owner == side { lines += account.results[Int(outcome)].lines }
  })

  lines
}

// Passes the contents of totals.csv to `add`, a line at a time.
pub fn Totals.write_csv<E>(self, add: fn([u8]) fails E) {
  add("currency,file,result,lines,cents\n")
  @each_account((number, side, account) => {
    start = "{currency_name(number)},{side}"
    add("{start},input,{account.input.lines},{account.input.cents}\n")
    for outcome in Outcome.all {
      tally = account.results[Int(outcome)]
      add("{start},{outcome},{tally.lines},{tally.cents}\n")
    }
  })
}
