// The rules that pair payments. Two sorted files are walked together, and each step is decided from
// just three payments of each, so a million payments with one key take no more memory than two.
part proofs/pairing

import ./payment { Micros, Side }

must not panic

// A payment, as the rules see it. A file's spots are sorted by key and then by time.
pub data Spot { key: [u8], time: Micros }

// A place in one file: the last payment that was passed, the current one, and the one after it.
pub data View { previous: Spot?, head: Spot?, next: Spot? }

// What to do with the heads. A pair passes both, and the other steps pass one side's.
pub type Step = pair | alone(Side) | opens_group(Side) | joins_group(Side)

inline fn gap(a: Spot, b: Spot) -> Int { (a.time - b.time).abs() }

// `window` is in microseconds.
inline fn are_partners(a: Spot?, b: Spot?, window: Int) -> Bool {
  a is some(first)
    and b is some(second)
    and gap(first, second) <= window
    and first.key == second.key
}

inline fn precedes(a: Spot, b: Spot) -> Bool {
  if a.key == b.key { a.time < b.time } else { a.key.less(b.key) }
}

inline fn earlier_side(gateway: View, settlement: View) -> Side {
  theirs = settlement.head else return :gateway
  ours = gateway.head else return :settlement
  if precedes(theirs, ours) { :settlement } else { :gateway }
}

// Pairs two payments that have no partner but each other, and groups those that have more. Partners
// of partners are in the same group, and its payments come one after another.
pub fn by_only_partner(gateway: View, settlement: View, window: Int) -> Step {
  side = earlier_side(gateway, settlement)
  if are_partners(gateway.previous, settlement.head, window)
      or are_partners(gateway.head, settlement.previous, window) {
    :joins_group(side)
  } else if not are_partners(gateway.head, settlement.head, window) {
    :alone(side)
  } else if are_partners(gateway.next, settlement.head, window)
      or are_partners(gateway.head, settlement.next, window) {
    :opens_group(side)
  } else {
    :pair
  }
}

// Times are cut to whole microseconds, so gaps that differ by one may have been equal.
const tie_micros = 1

// Pairs two payments if each is closer to the other than to any other partner.
pub fn by_closest_partner(gateway: View, settlement: View, window: Int) -> Step {
  if gateway.head is some(ours) and settlement.head is some(theirs) {
    distance = min(gap(ours, theirs) + tie_micros, window)
    has_rival = are_partners(gateway.previous, theirs, distance)
      or are_partners(gateway.next, theirs, distance)
      or are_partners(ours, settlement.previous, distance)
      or are_partners(ours, settlement.next, distance)
    if are_partners(ours, theirs, window) and not has_rival { return :pair }
  }

  :alone(earlier_side(gateway, settlement))
}

// The rest of this file proves that three payments of each file are enough to speak for all of it.

pub spec fn is_before(a: Spot, b: Spot) -> Bool {
  a.key < b.key or (a.key == b.key and a.time < b.time)
}

pub spec fn is_in_order(file: [Spot]) -> Bool {
  every later in 0..file.size {
    every earlier in 0..later { not is_before(file[later], file[earlier]) }
  }
}

pub spec fn is_view_of(view: View, file: [Spot], at: Int) -> Bool {
  is_in_order(file)
    and 0 <= at <= file.size
    and view.previous == file.get(at - 1)
    and view.head == file.get(at)
    and view.next == file.get(at + 1)
}

spec fn is_within(a: Spot, b: Spot, distance: Int) -> Bool {
  a.key == b.key and -distance <= a.time - b.time <= distance
}

// Whether `file[at]` is the only payment in the file that's within `distance` of `spot`.
spec fn is_only_one_within(file: [Spot], at: Int, spot: Spot, distance: Int) -> Bool {
  0 <= at < file.size
    and every other in 0..file.size { is_within(file[other], spot, distance) == (other == at) }
}

// Two payments are paired exactly when neither has any other partner in the whole of the other
// file.
pub proof fn only_partners_are_paired(
  gateway: [Spot],
  g: Int,
  ours: View,
  settlement: [Spot],
  s: Int,
  theirs: View,
  window: Int,
) {
  require is_view_of(ours, gateway, g), is_view_of(theirs, settlement, s)
  require g < gateway.size, s < settlement.size
  claim (by_only_partner(ours, theirs, window) is :pair)
    == (is_only_one_within(settlement, s, gateway[g], window)
      and is_only_one_within(gateway, g, settlement[s], window))
}

// Two payments are paired exactly when they're within the window, and nothing else in either file
// is as good a partner for one of them.
pub proof fn closest_partners_are_paired(
  gateway: [Spot],
  g: Int,
  ours: View,
  settlement: [Spot],
  s: Int,
  theirs: View,
  window: Int,
) {
  require is_view_of(ours, gateway, g), is_view_of(theirs, settlement, s)
  require g < gateway.size, s < settlement.size

  spec distance = max(gateway[g].time - settlement[s].time, settlement[s].time - gateway[g].time)
  spec reach = min(distance + 1, window)
  claim (by_closest_partner(ours, theirs, window) is :pair)
    == (distance <= window
      and is_only_one_within(settlement, s, gateway[g], reach)
      and is_only_one_within(gateway, g, settlement[s], reach))
}

// A payment is only left alone if it has no partner in the whole of the other file. This supposes
// that the walk has passed nothing that comes after a head.
pub proof fn alone_means_no_partner(
  gateway: [Spot],
  g: Int,
  ours: View,
  settlement: [Spot],
  s: Int,
  theirs: View,
  window: Int,
) {
  require is_view_of(ours, gateway, g), is_view_of(theirs, settlement, s)
  require g < gateway.size or s < settlement.size
  require if g < gateway.size and s > 0 { not is_before(gateway[g], settlement[s - 1]) }
  require if s < settlement.size and g > 0 { not is_before(settlement[s], gateway[g - 1]) }
  claim if by_only_partner(ours, theirs, window) is :alone(:gateway) {
    g < gateway.size and every other in settlement { not is_within(other, gateway[g], window) }
  }

  claim if by_only_partner(ours, theirs, window) is :alone(:settlement) {
    s < settlement.size and every other in gateway { not is_within(other, settlement[s], window) }
  }
}
