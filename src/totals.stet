// Counts lines and cents for each currency: once as they're read, and again as they're written.
import ./payment { Currency, Money, Side }

pub type Outcome = exact | explained | differing | probable | ambiguous | missing | rejected

pub const outcome_count = Outcome.all.size

// Each amount fits in an Int, so no file is long enough to overflow their sum.
data Tally { lines: Int = 0, cents: i128 = 0 }

fn Tally.plus(self, other: Tally) -> Tally {
  Tally { lines: @lines + other.lines, cents: @cents + other.cents }
}

// A tally of fewer lines than this fits in one number. With every currency, the memory that saves
// is needed to stay within the least budget.
const packed_lines = 1 << 32

fn Tally.pack(self) -> i128 {
  require 0 <= @lines < packed_lines
  claim Tally.unpack(result) == self

  @cents * packed_lines + @lines
}

fn Tally.unpack(packed: i128) -> Tally {
  Tally { lines: Int(packed.floor_mod(packed_lines)), cents: packed.floor_div(packed_lines) }
}

// One currency in one file. `results` has a tally for each outcome.
data Account { input: Tally, results: [Tally; outcome_count] }

fn Account.is_balanced(self) -> Bool {
  @results.sum(tally => tally.lines) == @input.lines
    and @results.sum(tally => tally.cents) == @input.cents
}

// Currencies are numbered from 1, in alphabetical order. Lines whose money couldn't be read are
// counted under number 0, with no cents.
const currency_count = 1 + 26 * 26 * 26

fn currency_number(currency: Currency) -> u16 {
  if currency == 0 { return 0 }
  var number = 0
  for letter in currency.le_bytes()[..3] { number = number * 26 + Int(letter - 'A') }
  u16(1 + number)
}

fn currency_name(number: Int) -> Text {
  if number == 0 { return "" }
  [26 * 26, 26, 1].map(place => u8('A' + (number - 1) / place % 26)).utf8_lossy()
}

// A tally is named by its currency, its side and its heading, which is an outcome or this.
const input_heading = outcome_count

const heading_count = outcome_count + 1
const tallies_per_currency = Side.all.size * heading_count

inline fn tally_index(side: Side, heading: Int) -> Int { Int(side) * heading_count + heading }

inline fn tally_id(currency: Currency, side: Side, heading: Int) -> u32 {
  u32(currency) * tallies_per_currency + u32(tally_index(side, heading))
}

data Posting { id: u32 = 0, lines: u32 = 0, cents: Int = 0 }

const slot_count = 256

// For each side, a payment's mark is added when it's read and subtracted when its row is written.
// Lines and cents would still balance if one payment were lost and another of that amount doubled.
type Marks = [u64; 2]

inline fn mark_of(place: Size) -> u64 {
  spread = u64(place + 1) *% 0x9e37_79b9_7f4a_7c15
  (spread ^ (spread >> 32)) *% 0xd6e8_feb8_6659_fd93
}

// The lines that a lane has handled. Unlike totals of its own, these take the same memory however
// many currencies there are. Each slot sums the first tally that comes to it, and lines that don't
// fit there go in `others`.
pub type Postings { slots: [Posting; slot_count], others: List<Posting>, marks: Marks = [0; 2] }

pub fn Postings.new() -> Postings { Postings { slots: [Posting {}; slot_count], others: [] } }

pub fn Postings.clear(edit self) {
  @slots.fill(Posting {})
  @others.clear()
  @marks = [0; 2]
}

inline fn Postings.add(edit self, side: Side, heading: Int, money: Money?) {
  id = tally_id(money?.currency else 0, side, heading)
  cents = money?.cents else 0
  index = (id *% 0x9e37_79b1) >> 24
  edit slot = @slots[index]
  if slot.id == id and slot.cents.checked_add(cents) is some(sum) {
    slot.lines += 1
    slot.cents = sum
  } else {
    @add_new(index, Posting { id, lines: 1, cents })
  }
}

fn Postings.add_new(edit self, index: Int, posting: Posting) {
  if @slots[index].lines == 0 { @slots[index] = posting } else { @others.push(posting) }
}

pub inline fn Postings.count_input(edit self, side: Side, money: Money?) {
  @add(side, input_heading, money)
}

pub inline fn Postings.count_result(edit self, side: Side, outcome: Outcome, money: Money?) {
  @add(side, Int(outcome), money)
}

// Counts a payment as input. A line that's rejected has no mark, since it's never sorted.
pub inline fn Postings.count_read(edit self, side: Side, money: Money, place: Size) {
  @count_input(side, money)
  @marks[Int(side)] +%= mark_of(place)
}

pub inline fn Postings.count_written(
  edit self,
  side: Side,
  outcome: Outcome,
  money: Money,
  place: Size,
) {
  @count_result(side, outcome, money)
  @marks[Int(side)] -%= mark_of(place)
}

// Each currency that's been seen has its packed tallies at its number, by `tally_index`. One that
// gets too many lines for that is added to `carried`, at the same two indexes, and starts again.
pub type Totals {
  currencies: List<Box<[i128; tallies_per_currency]>?>,
  carried: Map<(Int, Int), Tally> = Map(),
  marks: Marks = [0; 2],
}

pub fn Totals.new() -> Totals {
  Totals { currencies: List.filled_by(currency_count, _ => none) }
}

pub fn Totals.add_all(edit self, postings: Postings) {
  for posting in postings.slots {
    if posting.lines > 0 { @add(posting) }
  }

  for posting in postings.others { @add(posting) }
  for side, mark in postings.marks { @marks[side] +%= mark }
}

fn Totals.add(edit self, posting: Posting) {
  number = Int(currency_number(posting.id / tallies_per_currency))
  index = Int(posting.id % tallies_per_currency)
  edit slot = @currencies[number]
  if slot is none { slot = Box.of([i128(0); tallies_per_currency]) }
  edit tallies = slot else panic("the slot has just been filled")
  edit packed = tallies.value[index]
  sum = Tally.unpack(packed).plus(Tally { lines: posting.lines, cents: posting.cents })
  if sum.lines < packed_lines {
    packed = sum.pack()
  } else {
    packed = 0
    @carried[(number, index)] = sum.plus(@carried.get((number, index)) else Tally {})
  }
}

fn Totals.tally(self, number: Int, side: Side, heading: Int) -> Tally {
  tallies = @currencies[number] else return Tally {}
  index = tally_index(side, heading)
  Tally.unpack(tallies.value[index]).plus(@carried.get((number, index)) else Tally {})
}

// Visits the accounts in order of currency, and then of side.
fn Totals.each_account<E>(self, visit: fn(Int, Side, Account) fails E) {
  for number, slot in @currencies {
    if slot is none { continue }
    for side in Side.all {
      var results = [Tally {}; outcome_count]
      for heading, edit tally in results { tally = @tally(number, side, heading) }
      visit(number, side, Account { input: @tally(number, side, input_heading), results })
    }
  }
}

// Whether each currency's results add back to its input, in both files, and each payment that was
// read has been written once.
pub fn Totals.is_balanced(self) -> Bool {
  var is_balanced = @marks == [0; 2]
  @each_account((_, _, account) => {
    if not account.is_balanced() { is_balanced = false }
  })

  is_balanced
}

pub fn Totals.lines(self, side: Side, outcome: Outcome) -> Int {
  var lines = 0
  @each_account((_, owner, account) => {
    if owner == side { lines += account.results[Int(outcome)].lines }
  })

  lines
}

// Passes the contents of totals.csv to `add`, a line at a time.
pub fn Totals.write_csv<E>(self, add: fn([u8]) fails E) {
  add("currency,file,result,lines,cents\n")
  @each_account((number, side, account) => {
    start = "{currency_name(number)},{side}"
    add("{start},input,{account.input.lines},{account.input.cents}\n")
    for outcome in Outcome.all {
      tally = account.results[Int(outcome)]
      add("{start},{outcome},{tally.lines},{tally.cents}\n")
    }
  })
}
