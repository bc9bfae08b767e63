// Counts lines and cents for each currency: once as they're read, and again as they're written.
import ./payment { Currency, Money, Side }

pub type Outcome = exact | probable | ambiguous | missing | rejected

// Each amount fits in an Int, so no file is long enough to overflow their sum.
data Tally { lines: Int = 0, cents: i128 = 0 }

fn Tally.add(edit self, other: Tally) {
  @lines += other.lines
  @cents += other.cents
}

// One currency in one file. `results` has a tally for each outcome.
data Account { input: Tally = Tally {}, results: [Tally; 5] = [Tally {}; 5] }

fn Account.is_balanced(self) -> Bool {
  @results.sum(tally => tally.lines) == @input.lines
    and @results.sum(tally => tally.cents) == @input.cents
}

// Lines whose money couldn't be read are counted under no currency, with no cents.
pub type Totals { accounts: Map<Currency?, [Account; 2]> }

pub fn Totals.new() -> Totals { Totals { accounts: Map() } }

inline fn Totals.account(edit self, currency: Currency?, side: Side) -> edit Account {
  @accounts.get_or_insert_by(currency, () => [Account {}; 2])[Int(side)]
}

fn one_line(money: Money?) -> Tally { Tally { lines: 1, cents: money?.cents else 0 } }

pub fn Totals.count_input(edit self, side: Side, money: Money?) {
  @account(money?.currency, side).input.add(one_line(money))
}

pub fn Totals.count_result(edit self, side: Side, outcome: Outcome, money: Money?) {
  @account(money?.currency, side).results[Int(outcome)].add(one_line(money))
}

pub fn Totals.add_all(edit self, other: Totals) {
  for currency, accounts in other.accounts {
    for side in Side.all {
      edit account = @account(currency, side)
      account.input.add(accounts[Int(side)].input)
      for index, tally in accounts[Int(side)].results { account.results[index].add(tally) }
    }
  }
}

// Whether each currency's results add back to its input, in both files.
pub fn Totals.is_balanced(self) -> Bool {
  @accounts.all((_, accounts) => accounts.all(account => account.is_balanced()))
}

pub fn Totals.lines(self, side: Side, outcome: Outcome) -> Int {
  var lines = 0
  for _, accounts in @accounts { lines += accounts[Int(side)].results[Int(outcome)].lines }
  lines
}

fn currency_name(currency: Currency?) -> Text {
  if currency is some(letters) { letters.utf8_lossy() } else { "" }
}

// Passes the contents of totals.csv to `add`, a line at a time.
pub fn Totals.write_csv<E>(self, add: fn([u8]) fails E) {
  add("currency,file,result,lines,cents\n")
  for currency in @accounts.keys().sorted_by(currency_name) {
    accounts = @accounts.get(currency) else panic("the key came from the map")
    for side in Side.all {
      account = accounts[Int(side)]
      start = "{currency_name(currency)},{side}"
      add("{start},input,{account.input.lines},{account.input.cents}\n")
      for outcome in Outcome.all {
        tally = account.results[Int(outcome)]
        add("{start},{outcome},{tally.lines},{tally.cents}\n")
      }
    }
  }
}
