// Walks both files' records of a bucket together, and applies one round's rule at each step.
part proofs/walk

import ./block
import ./cursors { Cursor }
import ./other_file
import ./pairing { Files, Spot, Step, View }
import ./payment { Side }
import ./places { Numbering }
import ./records { Fields, Record }
import ./rows { Line, Rows }
import ./spools { Spool }
import ./trails { Trail }

// A sweep is one walk along a bucket. Three of them do README.md's four rounds, since trails are
// found as round 1 goes.
pub table Sweep   | order: records.Order {
  same_reference  | :by_reference  // rounds 1 and 2
  closest_in_time | :by_amount     // round 3
  only_one_left   | :by_amount     // round 4
}

inline fn spot(found: Record?) -> Spot? {
  record = try found
  Spot { key: record.key().text(), time: record.time() }
}

inline fn view(cursor: Cursor) -> View {
  claim result == view_of(cursor)

  View {
    previous: spot(cursor.payment(-1)),
    head: spot(cursor.payment(0)),
    next: spot(cursor.payment(1)),
  }
}

// Each array has an item for each side. What round 1 leaves alone goes to `trail` for round 2, and
// on to `leftovers` if it's in no trail. The cursors keep what round 3 leaves, for round 4.
// `groups` is how many ambiguous groups have been opened in this bucket.
pub data Walk {
  cursors: [Cursor; 2],
  numberings: [Numbering; 2],
  window: Duration,
  trail: Trail,
  leftovers: [Spool; 2],
  groups: Int = 0,
}

pub fn Walk.new(
  take cursors: [Cursor; 2],
  take numberings: [Numbering; 2],
  window: Duration,
  take trail: Trail,
  take leftovers: [Spool; 2],
) -> Walk {
  Walk { cursors, numberings, window, trail, leftovers }
}

inline fn Walk.cursor(self, side: Side) -> edit Cursor { @cursors[Int(side)] }

inline fn Walk.next_step(self, sweep: Sweep) -> Step {
  claim @calls_for(sweep, result)

  (gateway, settlement) = (view(@cursor(:gateway)), view(@cursor(:settlement)))
  match sweep {
    :same_reference => pairing.by_only_partner(gateway, settlement, Int.max_value())
    :closest_in_time => pairing.by_closest_partner(gateway, settlement, @window.micros())
    :only_one_left => pairing.by_only_partner(gateway, settlement, @window.micros())
  }
}

inline fn Walk.line(self, side: Side, fields: Fields) -> Line {
  from fields

  Line { fields, number: @numberings[Int(side)].line_at(fields.place) }
}

// A head in round 3 or 4.
inline fn Walk.leftover(self, side: Side) -> Line {
  @line(side, @cursor(side).head().fields(:by_amount))
}

pub inline fn Walk.is_done(self) -> Bool {
  @cursor(:gateway).is_done() and @cursor(:settlement).is_done()
}

// The last trail is still to be handed on when the cursors are done.
pub fn Walk.is_finished(self) -> Bool { @is_done() and @trail.is_empty() }

// Takes steps until it has passed about `size` bytes of records.
pub fn Walk.take_steps(edit self, sweep: Sweep, size: Size, edit rows: Rows) {
  proved require @is_on_course(sweep)
  claim if succeeds { @is_on_course(sweep) }

  @cursors[0].refill()
  @cursors[1].refill()
  var passed = 0
  while passed < size and not @cursors.any(cursor => cursor.needs_refill()) {
    invariant @is_on_course(sweep)

    if sweep == :same_reference {
      passed += @take_plain_pairs(size - passed, edit rows)
      passed += @settle_trail(size - passed, edit rows)
      if passed >= size or @cursors.any(cursor => cursor.needs_refill()) { return }
    }

    if @is_done() { return }
    step = @next_step(sweep)
    proof rule_is_right(self, sweep, step)
    passed += @take_step(sweep, step, edit rows)
  }
}

// Readies the trail for the next step, by handing it on if the walk has passed it. It stops after
// about `size` bytes of records, and returns how many it handed on.
inline fn Walk.settle_trail(edit self, size: Int, edit rows: Rows) -> Int {
  var passed = 0
  while passed < size and @trail.ends_before(@cursors[0].record(0), @cursors[1].record(0)) {
    passed += @trail.hand_on(@numberings, edit @groups, edit rows, edit @leftovers)
  }

  @trail.spill_if_full()
  passed
}

// Puts one or both heads where the step says, and passes them. Returns their size.
inline fn Walk.take_step(edit self, sweep: Sweep, step: Step, edit rows: Rows) -> Size {
  proved require @should_take(sweep, step)
  claim @is_past(old self, step.passes(:gateway), step.passes(:settlement))

  // Each payment goes to just one place, and a later round only gets one that's alone.
  claim Rows.add_exact.calls.size == Int(step is :pair and sweep == :same_reference)
  claim Rows.add_probable.calls.size == Int(step is :pair and sweep != :same_reference)
  claim Rows.add_ambiguous.calls.size == Int(step is :opens_group(_) | :joins_group(_))
  claim records.encode.calls.size == Int(step is :alone(_) and sweep == :same_reference)
  claim Trail.add.calls.size == Int(step is :alone(_) and sweep == :same_reference)
  claim Cursor.keep.calls.size == Int(step is :alone(_) and sweep == :closest_in_time)
  claim Rows.add_missing.calls.size == Int(step is :alone(_) and sweep == :only_one_left)

  match step {
    :pair => {
      @add_pair(sweep, edit rows)
      @pass(:gateway) + @pass(:settlement)
    }
    :alone(side) => {
      @add_alone(sweep, side, edit rows)
      @pass(side)
    }
    :opens_group(side) | :joins_group(side) => {
      if step is :opens_group(_) { @groups += 1 }
      @add_ambiguous(sweep, side, edit rows)
      @pass(side)
    }
  }
}

// Most steps of round 1 find the same key at both heads, and neighbors that plainly differ.
// The rule would pair those, so this does it without decoding the neighbors. It stops at any other
// step, or after `size` bytes of records, and returns how many it passed.
simd fn Walk.take_plain_pairs(edit self, size: Int, edit rows: Rows) -> Int {
  proved require @is_on_course(:same_reference)
  claim @is_on_course(:same_reference)
  claim @is_past(old self, Walk.add_exact.calls.size, Walk.add_exact.calls.size)

  var passed = 0
  while passed < size {
    gateway = @cursors[0].usual_head() else break
    settlement = @cursors[1].usual_head() else break
    key = gateway.key()
    is_pair = key.equals(settlement.key())
      and @cursors[0].batch.stands_out(@cursors[0].at, key.size)
      and @cursors[1].batch.stands_out(@cursors[1].at, key.size)
    if not is_pair { break }

    proof plain_pair_is_the_rules(self, key.string())
    proof rule_is_right(self, :same_reference, :pair)
    @add_exact(gateway, settlement, edit rows)
    passed += Int(gateway.size) + settlement.size
    @cursors[0].advance()
    @cursors[1].advance()
  }

  passed
}

// This is the only way to an exact match, so even the shortcut has to prove that it's the rule's.
inline fn Walk.add_exact(self, gateway: Record, settlement: Record, edit rows: Rows) {
  proved require @should_take(:same_reference, :pair)
  proved require gateway.string() == @head_string(:gateway)
  proved require settlement.string() == @head_string(:settlement)
  claim Rows.add_exact.calls.size == 1
  claim before Rows.add_exact(_, ours, theirs, _) {
    ours.string() == gateway.string() and theirs.string() == settlement.string()
  }

  lines = (@numberings[0].line_at(gateway.place()), @numberings[1].line_at(settlement.place()))
  rows.add_exact(gateway, settlement, lines)
}

// Returns the size of the record that it passed.
inline fn Walk.pass(edit self, side: Side) -> Size {
  claim @is_past(old self, Int(side == :gateway), Int(side == :settlement))

  size = @cursor(side).record(0).size
  @cursor(side).advance()
  size
}

simd fn Walk.add_pair(self, sweep: Sweep, edit rows: Rows) {
  proved require @should_take(sweep, :pair)
  claim before Rows.add_probable(_, ours, theirs) {
    @is_head(ours.fields, :gateway, :by_amount) and @is_head(theirs.fields, :settlement, :by_amount)
  }

  if sweep == :same_reference {
    @add_exact(@cursor(:gateway).head(), @cursor(:settlement).head(), edit rows)
  } else {
    rows.add_probable(@leftover(:gateway), @leftover(:settlement))
  }
}

simd fn Walk.add_alone(edit self, sweep: Sweep, side: Side, edit rows: Rows) {
  proved require @should_take(sweep, :alone(side))
  claim @is_past(old self, 0, 0)
  claim before records.encode(fields, order, _) {
    order == :by_amount and (old self).is_head(fields, side, :by_reference)
  }

  claim before Trail.add(_, owner, names, fields) {
    owner == side
      and (old self).is_head(fields, side, :by_reference)
      and names == records.full_names_of((old self).head_string(side))
  }

  claim before Rows.add_missing(_, owner, line) {
    owner == side and (old self).is_head(line.fields, side, :by_amount)
  }

  match sweep {
    :same_reference => {
      head = @cursors[Int(side)].head()
      fields = other_file.flagged_fields(head, @cursors[1 - Int(side)], has_copy: false)
      @trail.add(side, head.names().text(), fields)
    }
    :closest_in_time => @cursor(side).keep()
    :only_one_left => rows.add_missing(side, @leftover(side))
  }
}

simd fn Walk.add_ambiguous(self, sweep: Sweep, side: Side, edit rows: Rows) {
  proved require @should_take(sweep, :opens_group(side)) or @should_take(sweep, :joins_group(side))
  claim before Rows.add_ambiguous(_, _, _, owner, line) {
    owner == side and @is_head(line.fields, side, sweep.order)
  }

  if sweep == :same_reference {
    fields =
      other_file.flagged_fields(@cursor(side).head(), @cursors[1 - Int(side)], has_copy: true)
    rows.add_ambiguous(@groups, :same_reference, side, @line(side, fields))
  } else {
    rows.add_ambiguous(@groups, :close_in_time, side, @leftover(side))
  }
}
