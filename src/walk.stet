// Walks both files' records of a bucket together, and applies one round's rule at each step.
import ./buffer { Buffer }
import ./cursors { Cursor }
import ./exports { Numbering }
import ./pairing { Spot, Step, View }
import ./payment { Payment, Side }
import ./records
import ./rows { Rows }
import ./block

// Each round gets only what the one before left alone.
pub table Round   | order: records.Order {
  same_reference  | :by_reference
  closest_in_time | :by_amount
  only_one_left   | :by_amount
}

// An empty list stands for no record.
inline fn spot(record: [u8]) -> Spot? {
  if record.is_empty() { return none }
  Spot { key: records.key_of(record), time: records.time_of(record) }
}

inline fn view(cursor: Cursor) -> View {
  View {
    previous: spot(cursor.record(-1)),
    head: spot(cursor.record(0)),
    next: spot(cursor.record(1)),
  }
}

// Each array has an item for each side. `leftovers` has records that the first round left alone,
// and the cursors keep those of the second. `groups` is how many have been opened in this bucket.
pub data Walk {
  cursors: [Cursor; 2],
  numberings: [Numbering; 2],
  window: Duration,
  leftovers: [Buffer; 2],
  groups: Int = 0,
}

pub fn Walk.new(
  take cursors: [Cursor; 2],
  take numberings: [Numbering; 2],
  window: Duration,
) -> Walk {
  Walk { cursors, numberings, window, leftovers: [Buffer.new(), Buffer.new()] }
}

inline fn Walk.cursor(self, side: Side) -> edit Cursor { @cursors[Int(side)] }

inline fn Walk.next_step(self, round: Round) -> Step {
  (gateway, settlement) = (view(@cursor(:gateway)), view(@cursor(:settlement)))
  match round {
    :same_reference => pairing.by_only_partner(gateway, settlement, Int.max_value())
    :closest_in_time => pairing.by_closest_partner(gateway, settlement, @window.micros())
    :only_one_left => pairing.by_only_partner(gateway, settlement, @window.micros())
  }
}

// The head sorts between the other file's previous payment and its head, so if any payment there
// has this reference, one of those two does.
fn Walk.other_file_has_reference(self, side: Side) -> Bool {
  head = @cursor(side).record(0)
  other = @cursors[1 - Int(side)]
  records.share_reference(head, other.record(-1)) or records.share_reference(head, other.record(0))
}

inline fn Walk.head(self, side: Side, round: Round) -> Payment {
  payment = records.decode(@cursor(side).record(0), round.order)
  Payment { ..payment, line: @numberings[Int(side)].line_at(payment.line) }
}

pub inline fn Walk.is_done(self) -> Bool {
  @cursor(:gateway).is_done() and @cursor(:settlement).is_done()
}

// Takes steps until it has passed about `size` bytes of records.
pub fn Walk.take_steps(edit self, round: Round, size: Size, edit rows: Rows) {
  for edit cursor in @cursors { cursor.refill() }
  var passed = 0
  while passed < size and not @is_done() and not @cursors.any(cursor => cursor.needs_refill()) {
    step = @next_step(round)
    match step {
      :pair => {
        @add_pair(round, edit rows)
        passed += @pass(:gateway) + @pass(:settlement)
      }
      :alone(side) => {
        @add_alone(round, side, edit rows)
        passed += @pass(side)
      }
      :opens_group(side) | :joins_group(side) => {
        if step is :opens_group(_) { @groups += 1 }
        @add_ambiguous(round, side, edit rows)
        passed += @pass(side)
      }
    }
  }
}

// Returns the size of the record that it passed.
inline fn Walk.pass(edit self, side: Side) -> Size {
  size = @cursor(side).record(0).size
  @cursor(side).advance()
  size
}

fn Walk.add_pair(self, round: Round, edit rows: Rows) {
  (gateway, settlement) = (@head(:gateway, round), @head(:settlement, round))
  match round {
    :same_reference => rows.add_exact(gateway, settlement)
    :closest_in_time | :only_one_left => rows.add_probable(gateway, settlement)
  }
}

fn Walk.add_alone(edit self, round: Round, side: Side, edit rows: Rows) {
  match round {
    :same_reference => {
      var payment = records.decode(@cursor(side).record(0), :by_reference), record = List<u8>()
      payment.is_reference_in_other_file = @other_file_has_reference(side)
      records.encode(payment, :by_amount, edit record)
      block.add_record(edit @leftovers[Int(side)], record)
    }
    :closest_in_time => @cursor(side).keep()
    :only_one_left => rows.add_missing(side, @head(side, round))
  }
}

fn Walk.add_ambiguous(self, round: Round, side: Side, edit rows: Rows) {
  payment = @head(side, round)
  if round == :same_reference {
    rows.add_ambiguous(@groups, :same_reference, side, Payment {
      ..payment,
      is_reference_in_other_file: true,
    })
  } else {
    rows.add_ambiguous(@groups, :close_in_time, side, payment)
  }
}
