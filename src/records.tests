// Some of these begin with others, which is where a key without its NULs would go wrong.
table Name | text: Str {
  empty    | ""
  a        | "a"
  aa       | "aa"
  accented | "é"
}

data Sample { reference: Name, merchant: Name, is_euro: Bool, cents: Int, time: Micros, line: Size }

fn Sample.payment(self, flag: Bool = false) -> Payment {
  Payment {
    line: @line,
    reference: @reference.text,
    merchant: @merchant.text,
    money: Money {
      currency: if @is_euro { ['E', 'U', 'R'] } else { ['U', 'S', 'D'] },
      cents: @cents,
    },
    time: @time,
    time_text: "noon",
    is_reference_in_other_file: flag,
  }
}

fn encoded(payment: Payment, order: Order) -> List<u8> {
  var record = List<u8>()
  encode(payment, order, edit record)
  record
}

fn Sample.key(self, order: Order) -> (Str, Str, Bool, Int) {
  (if order == :by_reference { @reference.text } else { "" }, @merchant.text, not @is_euro, @cents)
}

test "a record reads back" (sample: Sample, flag: Bool, order: Order) {
  record = encoded(sample.payment(flag), order)
  expect decode(record, order) == sample.payment(flag)
}

test "records sort by key, then time, then line" (a: Sample, other: Sample, order: Order) {
  b = each(
    other,
    Sample { ..a, cents: other.cents },
    Sample { ..a, time: other.time, line: other.line },
  )
  first = encoded(a.payment(), order)
  second = encoded(b.payment(), order)
  expect (key_of(first) == key_of(second)) == (a.key(order) == b.key(order))
  if (a.key(order), a.time, a.line) < (b.key(order), b.time, b.line) { expect first.less(second) }
}
