// Proves that a walk which follows a rule along two sorted files is right at every step.
part of pairing

pub type Rule = only_partner | closest_partner

pub spec fn Rule.step(self, gateway: View, settlement: View, window: Int) -> Step {
  match self {
    :only_partner => by_only_partner(gateway, settlement, window)
    :closest_partner => by_closest_partner(gateway, settlement, window)
  }
}

// All that a round is given.
pub spec data Files { rule: Rule, window: Int, gateway: List<Spot>, settlement: List<Spot> }

// Whether two payments are a match. This doesn't depend on how the files are walked.
pub spec fn Files.are_matched(self, g: Int, s: Int) -> Bool {
  if not (0 <= g < @gateway.size and 0 <= s < @settlement.size) { return false }
  (ours, theirs) = (@gateway[g], @settlement[s])
  distance = if @rule == :only_partner {
    @window
  } else {
    min(max(ours.time - theirs.time, theirs.time - ours.time) + 1, @window)
  }

  is_only_one_within(@settlement, s, ours, distance)
    and is_only_one_within(@gateway, g, theirs, distance)
}

spec fn has_partner(spot: Spot, others: [Spot], window: Int) -> Bool {
  any other in others { is_within(other, spot, window) }
}

// Whether a walk that's at `g` and `s` should take this step. A payment that has a match is paired
// with it. Any other is left alone by `by_closest_partner`, and `by_only_partner` puts it in a
// group exactly when it has a partner.
pub spec fn Files.is_right(self, step: Step, g: Int, s: Int) -> Bool {
  :alone(side) | :opens_group(side) | :joins_group(side) = step else return @are_matched(g, s)
  may_group = @rule == :only_partner
  if side == :gateway {
    0 <= g < @gateway.size
      and (every other in 0..@settlement.size { not @are_matched(g, other) })
      and (step is not :alone(_)) == (may_group and has_partner(@gateway[g], @settlement, @window))
  } else {
    0 <= s < @settlement.size
      and (every other in 0..@gateway.size { not @are_matched(other, s) })
      and (step is not :alone(_)) == (may_group and has_partner(@settlement[s], @gateway, @window))
  }
}

// How many of a side's payments a step passes.
pub spec fn Step.passes(self, side: Side) -> Int {
  :alone(own) | :opens_group(own) | :joins_group(own) = self else return 1
  Int(own == side)
}

// The walk has passed nothing that comes after a head, and both or neither of each match.
pub spec fn Files.is_in_step(self, g: Int, s: Int) -> Bool {
  0 <= g <= @gateway.size
    and 0 <= s <= @settlement.size
    and (g == @gateway.size or s == 0 or not is_before(@gateway[g], @settlement[s - 1]))
    and (s == @settlement.size or g == 0 or not is_before(@settlement[s], @gateway[g - 1]))
    and every i in 0..@gateway.size {
      every j in 0..@settlement.size {
        if @are_matched(i, j) { (i < g) == (j < s) }
      }
    }
}

pub proof fn a_walk_starts_in_step(files: Files) { claim files.is_in_step(0, 0) }

// A walk that's in step takes the right step, and is then still in step. If the earlier head has a
// match, that hasn't been passed, and any payment between the two would be as good a partner. So
// it's the other head, and the rule pairs them.
pub proof fn each_step_is_right(files: Files, g: Int, ours: View, s: Int, theirs: View) {
  spec (rule, window) = (files.rule, files.window)
  spec (gateway, settlement) = (files.gateway, files.settlement)
  spec step = rule.step(ours, theirs, window)

  require Int.min_value() <= window <= Int.max_value()
  require is_view_of(ours, gateway, g), is_view_of(theirs, settlement, s)
  require files.is_in_step(g, s), g < gateway.size or s < settlement.size

  claim files.is_right(step, g, s)
  claim files.is_in_step(g + step.passes(:gateway), s + step.passes(:settlement))
}

// In the first and last rounds, a payment with two partners is never matched or left over.
pub proof fn two_partners_are_ambiguous(files: Files, step: Step, g: Int, s: Int, a: Int, b: Int) {
  spec (rule, window) = (files.rule, files.window)
  spec (gateway, settlement) = (files.gateway, files.settlement)

  require rule == :only_partner, files.is_right(step, g, s), 0 <= a < b

  claim if step.passes(:gateway) == 1
      and b < settlement.size
      and is_within(settlement[a], gateway[g], window)
      and is_within(settlement[b], gateway[g], window) {
    step is :opens_group(:gateway) | :joins_group(:gateway)
  }

  claim if step.passes(:settlement) == 1
      and b < gateway.size
      and is_within(gateway[a], settlement[s], window)
      and is_within(gateway[b], settlement[s], window) {
    step is :opens_group(:settlement) | :joins_group(:settlement)
  }
}

// Whether a time in nanoseconds is read as this spot's.
spec fn is_read_as(nanos: Int, spot: Spot) -> Bool { 0 <= nanos - 1000 * spot.time < 1000 }

// Whether `rival` is a partner that may be as close to `spot` as `chosen` is, by the times as they
// were written.
spec fn may_be_as_good(spot: Spot, chosen: Spot, rival: Spot, window: Int) -> Bool {
  is_within(rival, spot, window) and any own: Int, first: Int, second: Int {
    is_read_as(own, spot)
      and is_read_as(first, chosen)
      and is_read_as(second, rival)
      and max(second - own, own - second) <= max(first - own, own - first)
  }
}

// No round matches a payment while it has another partner that's as good.
pub proof fn a_tie_is_never_matched(files: Files, g: Int, s: Int, rival: Int) {
  spec (gateway, settlement) = (files.gateway, files.settlement)

  require files.are_matched(g, s), rival >= 0

  claim if rival != s and rival < settlement.size {
    not may_be_as_good(gateway[g], settlement[s], settlement[rival], files.window)
  }

  claim if rival != g and rival < gateway.size {
    not may_be_as_good(settlement[s], gateway[g], gateway[rival], files.window)
  }
}
