// A lane's rows, which can only be written once every earlier bucket's have been. If that turn
// hasn't come when a bucket ends, its rows are put by, and the lane gets on with another.
import io
import ./drafts { Drafts }
import ./ledger { Ledger }
import ./rows { Rows }
import ./syncing
import ./turns { Turns }

// One bucket's rows. The probable matches in `late` go after those of all the buckets.
type Parcel { bucket: Size = 0, rows: Rows, late: Rows, groups: Int = 0 }

fn Parcel.new(exact_bytes: Size) -> Parcel {
  var rows = Rows.new()
  rows.prepare_for(:exact, exact_bytes)
  Parcel { rows, late: Rows.new() }
}

fn Parcel.write(edit self, drafts: Drafts) {
  turns.wait_for(@bucket)
  drafts.write(@rows, Ledger.groups())
  drafts.write(@late, Ledger.groups(), is_late: true)
  @rows.clear()
  @late.clear()
}

fn Parcel.finish(edit self, drafts: Drafts) {
  @write(drafts)
  Ledger.add_groups(@groups)
  Turns.pass()
}

pub type Outbox {
  drafts: read Drafts,
  max_bytes: Size,
  current: Parcel,
  put_by: Parcel,
  is_behind: Bool = false,
}

// Rows are written early, whatever the wait, once a bucket has `max_bytes` of them. It starts with
// room for `exact_bytes` of exact matches.
pub fn Outbox.new(drafts: Drafts, max_bytes: Size, exact_bytes: Size = 0) -> Outbox {
  room = min(exact_bytes, max_bytes)
  Outbox { drafts, max_bytes, current: Parcel.new(room), put_by: Parcel.new(room) }
}

// Returns the lane's next bucket. When there's none, all of its rows have been written.
pub fn Outbox.start_bucket(edit self) -> Size? {
  bucket = Turns.draw() else {
    @catch_up()
    return none
  }

  // Each outcome keeps the room for its largest bucket, which could add up to too much.
  if @current.rows.room() + @current.late.room() > 3 * @max_bytes { @current = Parcel.new(0) }
  @current.bucket = bucket
  bucket
}

// Has `fill` add a few of the bucket's rows.
pub fn Outbox.add<E>(
  edit self,
  is_late: Bool,
  fill: fn(edit Rows) fails E | io.Error | turns.Abandoned,
) {
  edit rows = if is_late { @current.late } else { @current.rows }
  fill(edit rows)
  Ledger.post(rows.postings)
  rows.postings.clear()
  if @current.rows.size() + @current.late.size() >= @max_bytes {
    // A large bucket may fill one outcome's room after another.
    @current.rows.trim()
    @current.late.trim()
    @catch_up()
    @current.write(@drafts)
  }

  @check_turn()
}

// `groups` is how many ambiguous groups the bucket had.
pub fn Outbox.end_bucket(edit self, groups: Int) {
  @catch_up()
  @current.groups = groups
  if Turns.is_turn_of(@current.bucket) { return @current.finish(@drafts) }
  swap(edit @current, edit @put_by)
  @is_behind = true
}

// Call this often, since other lanes may be waiting for the rows that were put by.
pub fn Outbox.check_turn(edit self) {
  if @is_behind and Turns.is_turn_of(@put_by.bucket) { @catch_up() }
  syncing.let_run()
}

fn Outbox.catch_up(edit self) {
  if replace(edit @is_behind, false) { @put_by.finish(@drafts) }
}
