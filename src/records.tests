import ./payment { currency_of }

const long_name = "a".repeat(long_mark - 5)

// Some of these begin with others, which is where a key without its NULs would go wrong.
table Name | text: Str {
  empty    | ""
  a        | "a"
  aa       | "aa"
  accented | "é"
  long     | long_name
}

data Sample {
  reference: Name,
  merchant: Name,
  is_euro: Bool,
  cents: Int,
  time: Micros,
  place: Size,
}

fn Sample.payment(self) -> Payment {
  Payment {
    place: @place,
    reference: @reference.text,
    merchant: @merchant.text,
    money: Money {
      currency: if @is_euro { currency_of("EUR") } else { currency_of("USD") },
      cents: @cents,
    },
    time: @time,
    time_text: "noon",
  }
}

fn encoded(payment: Payment, order: Order, flag: Bool = false) -> Buffer {
  var records = Buffer.new()
  encode(Fields { ..Fields.of(payment), is_reference_in_other_file: flag }, order, edit records)
  records
}

fn Fields.payment(self) -> Payment {
  Payment {
    place: @place,
    reference: @reference.text(),
    merchant: @merchant.text(),
    money: @money,
    time: @time,
    time_text: @time_text.text(),
  }
}

fn key_of(records: Buffer) -> [u8] { Record.at(records, 0).key().text() }

fn Sample.key(self, order: Order) -> (Str, Str, Bool, Int) {
  (if order == :by_reference { @reference.text } else { "" }, @merchant.text, not @is_euro, @cents)
}

test "a record reads back" (sample: Sample, flag: Bool, order: Order) {
  record = encoded(sample.payment(), order, flag)
  fields = Record.at(record, 0).fields(order)
  expect fields.payment() == sample.payment() and fields.is_reference_in_other_file == flag
}

test "flagging a record changes nothing else" (
  first: Sample,
  second: Sample,
  flag: Bool,
  order: Order,
) {
  var both = encoded(first.payment(), order)
  at = both.size
  both.add(encoded(second.payment(), order, flag).filled())
  flag_in_other_file(edit both, at)
  expect both.filled()
    == encoded(first.payment(), order).filled() + encoded(second.payment(), order, true).filled()
}

test "records sort by key, then time, then place" (a: Sample, other: Sample, order: Order) {
  b = each(
    other,
    Sample { ..a, cents: other.cents },
    Sample { ..a, time: other.time, place: other.place },
  )
  first = encoded(a.payment(), order)
  second = encoded(b.payment(), order)
  expect (key_of(first) == key_of(second)) == (a.key(order) == b.key(order))
  if (a.key(order), a.time, a.place) < (b.key(order), b.time, b.place) {
    expect block.record_at(first.bytes, 0).less(block.record_at(second.bytes, 0))
  }
}

test "records read back and sort where a number goes from narrow to wide" (
  sample: Sample,
  order: Order,
) {
  var all = List<List<u8>>()
  for cents in [-(1 << 31) - 1, -(1 << 31), -1, 0, (1 << 31) - 1, 1 << 31] {
    for place in [0, (1 << 38) - 1, 1 << 38] {
      changed = Sample { ..sample, cents, place }
      record = encoded(changed.payment(), order)
      fields = Record.at(record, 0).fields(order)
      expect fields.payment() == changed.payment() and not fields.is_reference_in_other_file
      all.push(block.record_at(record.bytes, 0))
    }
  }

  expect all.is_sorted()
}
