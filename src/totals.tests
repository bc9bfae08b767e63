import ./payment { currency_of }

fn usd(cents: Int) -> Money { Money { currency: currency_of("USD"), cents } }

test "totals stay exact beyond 64 bits, and are listed by currency" {
  var part = Postings.new(), totals = Totals.new(), text = List<u8>()
  part.count_input(:settlement, usd(Int.max_value()))
  part.count_result(:settlement, :missing, usd(Int.max_value()))
  part.count_input(:gateway, none)
  part.count_result(:gateway, :rejected, none)
  for _ in 0..3 { totals.add_all(part) }

  totals.write_csv(line => text.extend(line))
  expect totals.is_balanced() and totals.lines(:settlement, :missing) == 3
  expect text.utf8_lossy().lines().filter(line => not line.ends_with(",0,0")).join("\n") == """
    currency,file,result,lines,cents
    ,gateway,input,3,0
    ,gateway,rejected,3,0
    USD,settlement,input,3,27670116110564327421
    USD,settlement,missing,3,27670116110564327421
    """
}

test "a line that's lost, doubled, changed or moved unbalances the totals" {
  euro = Money { currency: currency_of("EUR"), cents: 0 }
  wrong: List<List<(Side, Money)>> = [
    [],
    [(:gateway, usd(0)), (:gateway, usd(0))],
    [(:gateway, usd(1))],
    [(:gateway, euro)],
    [(:settlement, usd(0))],
  ]
  for written in wrong {
    var postings = Postings.new(), totals = Totals.new()
    postings.count_input(:gateway, usd(0))
    for (side, money) in written { postings.count_result(side, :exact, money) }
    totals.add_all(postings)
    expect not totals.is_balanced()
  }
}

fn is_balanced_by(written: [Size]) -> Bool {
  var postings = Postings.new(), totals = Totals.new()
  for place in 0..4 { postings.count_read(:gateway, usd(5), place) }
  totals.add_all(postings)
  postings.clear()
  for place in written { postings.count_written(:gateway, :exact, usd(5), place) }
  totals.add_all(postings)
  totals.is_balanced()
}

test "a payment that's written in place of another with the same amount unbalances the totals" {
  written: List<Size> = List.filled_by(4, _ => each(0..4))
  expect is_balanced_by(written) == (written.sorted() == [0, 1, 2, 3])
}

test "every currency has a number of its own" {
  expect currency_name(1) == "AAA" and currency_name(currency_count - 1) == "ZZZ"
  for number in 1..currency_count {
    name = currency_name(number)
    expect currency_number(currency_of(name)) == number
  }
}

test "postings keep every cent, with more currencies than slots or a sum beyond 64 bits" {
  var postings = Postings.new(), totals = Totals.new(), text = List<u8>()
  names = List.filled_by(2 * slot_count, index => currency_name(1 + index * 31))
  for cents in [Int.max_value(), 2, -1] {
    for name in names {
      postings.count_input(:settlement, Money { currency: currency_of(name), cents })
    }
  }

  totals.add_all(postings)
  totals.write_csv(line => text.extend(line))
  expect text.utf8_lossy().lines()[1..].filter(line => not line.ends_with(",0,0")).join(" ")
    == names.map(name => "{name},settlement,input,3,9223372036854775808").join(" ")
}

test "a tally stays exact with more lines than can be packed" (postings: List<(u32, Int)>) {
  var totals = Totals.new(), expected = Tally {}
  for (lines, cents) in postings + [(u32.max_value(), Int.min_value()), (1, Int.max_value())] {
    if lines == 0 { continue }
    totals.add(Posting { id: tally_id(currency_of("AAA"), :settlement, 2), lines, cents })
    expected = Tally { lines: expected.lines + lines, cents: expected.cents + cents }
    expect totals.tally(1, :settlement, 2) == expected and totals.tally(1, :gateway, 2) == Tally {}
  }
}

test "the largest tally that's packed fits" {
  (lines, cents) = (packed_lines - 1, each(Int.min_value(), Int.max_value()))
  tally = Tally { lines, cents: i128(cents) * lines }
  expect Tally.unpack(tally.pack()) == tally
}
