import ./payment { currency_of }

const long_name = "a".repeat(long_mark - 5)

// Some of these begin with others, which is where a key without its NULs would go wrong.
table Name | text: Str {
  empty    | ""
  a        | "a"
  aa       | "aa"
  accented | "é"
  long     | long_name
}

data Sample { reference: Name, merchant: Name, is_euro: Bool, cents: Int, time: Micros, line: Size }

fn Sample.payment(self, flag: Bool = false) -> Payment {
  Payment {
    line: @line,
    reference: @reference.text,
    merchant: @merchant.text,
    money: Money {
      currency: if @is_euro { currency_of("EUR") } else { currency_of("USD") },
      cents: @cents,
    },
    time: @time,
    time_text: "noon",
    is_reference_in_other_file: flag,
  }
}

fn encoded(payment: Payment, order: Order) -> Buffer {
  var records = Buffer.new()
  encode(Fields.of(payment), order, edit records)
  records
}

fn Fields.payment(self) -> Payment {
  Payment {
    line: @place,
    reference: @reference.text(),
    merchant: @merchant.text(),
    money: @money,
    time: @time,
    time_text: @time_text.text(),
    is_reference_in_other_file: @is_reference_in_other_file,
  }
}

fn key_of(records: Buffer) -> [u8] { Record.at(records, 0).key().text() }

fn Sample.key(self, order: Order) -> (Str, Str, Bool, Int) {
  (if order == :by_reference { @reference.text } else { "" }, @merchant.text, not @is_euro, @cents)
}

test "a record reads back" (sample: Sample, flag: Bool, order: Order) {
  record = encoded(sample.payment(flag), order)
  expect Record.at(record, 0).fields(order).payment() == sample.payment(flag)
}

test "flagging a record changes nothing else" (
  first: Sample,
  second: Sample,
  flag: Bool,
  order: Order,
) {
  var both = encoded(first.payment(), order)
  at = both.size
  both.add(encoded(second.payment(flag), order).filled())
  flag_in_other_file(edit both, at)
  expect both.filled()
    == encoded(first.payment(), order).filled() + encoded(second.payment(true), order).filled()
}

test "records sort by key, then time, then line" (a: Sample, other: Sample, order: Order) {
  b = each(
    other,
    Sample { ..a, cents: other.cents },
    Sample { ..a, time: other.time, line: other.line },
  )
  first = encoded(a.payment(), order)
  second = encoded(b.payment(), order)
  expect (key_of(first) == key_of(second)) == (a.key(order) == b.key(order))
  if (a.key(order), a.time, a.line) < (b.key(order), b.time, b.line) {
    expect block.record_at(first.bytes, 0).less(block.record_at(second.bytes, 0))
  }
}

test "they read back and sort where a number goes from narrow to wide" (
  sample: Sample,
  order: Order,
) {
  var all = List<List<u8>>()
  for cents in [-(1 << 31) - 1, -(1 << 31), -1, 0, (1 << 31) - 1, 1 << 31] {
    for line in [0, (1 << 38) - 1, 1 << 38] {
      changed = Sample { ..sample, cents, line }
      record = encoded(changed.payment(), order)
      expect Record.at(record, 0).fields(order).payment() == changed.payment()
      all.push(block.record_at(record.bytes, 0))
    }
  }

  expect all.is_sorted()
}
