fn view_of(times: [Int], at: Int) -> View {
  spot = List.filled_by(3, i => times.get(at - 1 + i).map(time => Spot { key: "k", time }))
  View { previous: spot[0], head: spot[1], next: spot[2] }
}

// Walks two files whose payments all have one key, with a window of 10.
fn steps(gateway: [Int], settlement: [Int], rule: fn(View, View, Int) -> Step) -> List<Step> {
  var taken = List<Step>(), g = 0, s = 0
  while g < gateway.size or s < settlement.size {
    step = rule(view_of(gateway, g), view_of(settlement, s), 10)
    match step {
      :pair => (g, s) = (g + 1, s + 1)
      :alone(side) | :opens_group(side) | :joins_group(side) => {
        if side == :gateway { g += 1 } else { s += 1 }
      }
    }

    taken.push(step)
  }

  taken
}

test "the window includes its ends, in either direction" {
  expect steps([0, 110], [10, 100], by_only_partner) == [:pair, :pair]
  expect steps([0, 110], [10, 100], by_closest_partner) == [:pair, :pair]
  expect steps([0], [11], by_only_partner) == [:alone(:gateway), :alone(:settlement)]
  expect steps([11], [0], by_closest_partner) == [:alone(:settlement), :alone(:gateway)]
}

test "the closer partner wins, and a tie pairs nothing" {
  expect steps([5], [0, 8], by_closest_partner) == [:alone(:settlement), :pair]
  expect not steps([5], [0, 10], by_closest_partner).has(:pair)
  expect not steps([5, 5], [5], by_closest_partner).has(:pair)
}

test "gaps that differ by a microsecond tie, unless one is outside the window" {
  expect not steps([5], [0, 9], by_closest_partner).has(:pair)
  expect not steps([1, 10], [5], by_closest_partner).has(:pair)
  expect steps([10], [0, 21], by_closest_partner) == [:pair, :alone(:settlement)]
}

test "partners of partners make one group, which ends at a gap" {
  expect steps([0, 20, 40, 40], [10, 45], by_only_partner) == [
    :opens_group(:gateway),
    :joins_group(:settlement),
    :joins_group(:gateway),
    :opens_group(:gateway),
    :joins_group(:gateway),
    :joins_group(:settlement),
  ]
}
