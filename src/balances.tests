fn balance_of(gateway: [Int], settlement: [Int], fee: Str) -> Balance {
  var balance = Balance.new(Fee.parse(fee) else panic("the fee is well formed"))
  for cents in gateway { balance.add(:gateway, cents) }
  for cents in settlement { balance.add(:settlement, cents) }
  balance
}

fn verdict_on(gateway: [Int], settlement: [Int], fee: Str) -> Verdict {
  balance_of(gateway, settlement, fee).verdict()
}

test verdict_on {
  [10_000], [10_001], "2.9%+0.30" => :differing
  [10_000], [10_000], "2.9%+0.30" => :explained
  [10_000], [9680], "2.9%+0.30"   => :explained
  [10_000], [9679], "2.9%+0.30"   => :differing
  [-4000], [-4100], "2.5%"        => :explained
  [-4000], [-3999], "2.5%"        => :differing
  [10_000], [6000, 4000], "0"     => :explained
  [10_000], [6000, 3999], "0"     => :amounts_differ
  [6000, 4000], [10_001], "100%"  => :amounts_differ
  [0], [], "1"                    => :no_trail
  [], [5, -5], "1"                => :no_trail
}

test "each gateway line is rounded up by itself, and has a fixed part of its own" {
  expect verdict_on([8001, -3001], [4703], "2.5%+0.10") == :explained
  expect verdict_on([8001, -3001], [4702], "2.5%+0.10") == :amounts_differ
}

test "a settlement line allows nothing" {
  expect verdict_on([100], [45, 45], "0.10") == :explained
  expect verdict_on([100], [45, 44], "0.10") == :amounts_differ
}

test "sums that pass 64 bits don't wrap" {
  (most, least) = (Int.max_value(), Int.min_value())
  expect "{balance_of([least], [most], "0").difference}" == "-18446744073709551615"
  expect verdict_on([least], [most], "0.01") == :differing
  expect verdict_on([most, most, 2], [0], "0") == :amounts_differ
  expect verdict_on([most, most], [0], "100%") == :explained
  expect verdict_on([most, most], [-1], "100%") == :amounts_differ
}
