// Counts lines and cents for each currency: once as they're read, and again as they're written.
import ./payment { Currency, Money, Side }

pub type Outcome = exact | probable | ambiguous | missing | rejected

// Each amount fits in an Int, so no file is long enough to overflow their sum.
data Tally { lines: Int = 0, cents: i128 = 0 }

// One currency in one file. `results` has a tally for each outcome.
data Account { input: Tally = Tally {}, results: [Tally; 5] = [Tally {}; 5] }

fn Account.is_balanced(self) -> Bool {
  @results.sum(tally => tally.lines) == @input.lines
    and @results.sum(tally => tally.cents) == @input.cents
}

// Currencies are numbered from 1, in alphabetical order. Lines whose money couldn't be read are
// counted under number 0, with no cents.
const currency_count = 1 + 26 * 26 * 26

fn currency_number(currency: Currency) -> u16 {
  var number = 0
  for letter in currency { number = number * 26 + Int(letter - 'A') }
  u16(1 + number)
}

fn currency_name(number: Int) -> Text {
  if number == 0 { return "" }
  [26 * 26, 26, 1].map(place => u8('A' + (number - 1) / place % 26)).utf8_lossy()
}

// One line, to be counted as input if it has no outcome.
data Posting { currency: u16, side: Side, outcome: Outcome?, cents: Int }

// The lines that a core has handled. Unlike totals of its own, these take the same memory however
// many currencies there are.
pub type Postings { items: List<Posting> }

pub fn Postings.new() -> Postings { Postings { items: [] } }

pub fn Postings.clear(edit self) { @items.clear() }

inline fn Postings.add(edit self, side: Side, outcome: Outcome?, money: Money?) {
  currency = money.map(each => currency_number(each.currency)) else 0
  @items.push(Posting { currency, side, outcome, cents: money?.cents else 0 })
}

pub fn Postings.count_input(edit self, side: Side, money: Money?) { @add(side, none, money) }

pub fn Postings.count_result(edit self, side: Side, outcome: Outcome, money: Money?) {
  @add(side, outcome, money)
}

// Each currency that's been seen has an account for each side, at its number.
pub type Totals { currencies: List<Box<[Account; 2]>?> }

pub fn Totals.new() -> Totals {
  Totals { currencies: List.filled_by(currency_count, _ => none) }
}

pub fn Totals.add_all(edit self, postings: Postings) {
  for posting in postings.items {
    edit slot = @currencies[posting.currency]
    if slot is none { slot = Box.of([Account {}; 2]) }
    edit accounts = slot else panic("the slot has just been filled")
    edit account = accounts.value[Int(posting.side)]
    edit tally = if posting.outcome is some(outcome) {
      account.results[Int(outcome)]
    } else {
      account.input
    }

    tally.lines += 1
    tally.cents += posting.cents
  }
}

// Visits the accounts in order of currency, and then of side.
fn Totals.each_account<E>(self, visit: fn(Int, Side, Account) fails E) {
  for number, slot in @currencies {
    accounts = slot else continue
    for side in Side.all { visit(number, side, accounts.value[Int(side)]) }
  }
}

// Whether each currency's results add back to its input, in both files.
pub fn Totals.is_balanced(self) -> Bool {
  @currencies.all(
    slot => slot is not some(accounts) or accounts.value.all(account => account.is_balanced())
  )
}

pub fn Totals.lines(self, side: Side, outcome: Outcome) -> Int {
  var lines = 0
  @each_account((_, owner, account) => {
    if owner == side { lines += account.results[Int(outcome)].lines }
  })

  lines
}

// Passes the contents of totals.csv to `add`, a line at a time.
pub fn Totals.write_csv<E>(self, add: fn([u8]) fails E) {
  add("currency,file,result,lines,cents\n")
  @each_account((number, side, account) => {
    start = "{currency_name(number)},{side}"
    add("{start},input,{account.input.lines},{account.input.cents}\n")
    for outcome in Outcome.all {
      tally = account.results[Int(outcome)]
      add("{start},{outcome},{tally.lines},{tally.cents}\n")
    }
  })
}
