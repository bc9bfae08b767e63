// Walks two sorted files together, and applies one round's rule at each step. Only one core can do
// this at a time, so it just records its decisions, and leaves the others to act on them.
import ./block { Block, header_size }
import ./pairing { Spot, Step, View }
import ./payment { Side }
import ./records
import ./sorter { Sorted, Stream }

// Each round gets only what the one before left alone.
pub table Round   | order: records.Order {
  same_reference  | :by_reference
  closest_in_time | :by_amount
  only_one_left   | :by_amount
}

// An empty list stands for no record.
type Cursor { stream: Stream, previous: List<u8> = [], head: List<u8> = [], next: List<u8> = [] }

fn Cursor.new(take file: Sorted) -> Cursor {
  var cursor = Cursor { stream: file.into_stream() }
  cursor.advance()
  cursor.advance()
  cursor
}

fn Cursor.advance(edit self) {
  swap(edit @previous, edit @head)
  swap(edit @head, edit @next)
  _ = @stream.read(edit @next)
}

inline fn spot(record: [u8]) -> Spot? {
  if record.is_empty() { return none }
  Spot { key: records.key_of(record), time: records.time_of(record) }
}

inline fn Cursor.view(self) -> View {
  View { previous: spot(@previous), head: spot(@head), next: spot(@next) }
}

// `group` is the number of the last group that was opened.
pub data Decision { step: Step, group: Int, is_reference_in_other_file: Bool }

// `records` has the payments that the steps passed, in order. A pair's gateway payment is first.
pub data Stretch { decisions: List<Decision>, records: Block }

pub type Walk {
  gateway: Cursor,
  settlement: Cursor,
  round: Round,
  window: Duration,
  pub readonly groups: Int,
  lap_room: [Int; 2] = [Int.max_value(); 2],
}

// `groups` is how many groups the earlier rounds opened.
pub fn Walk.new(
  take gateway: Sorted,
  take settlement: Sorted,
  round: Round,
  window: Duration,
  groups: Int,
) -> Walk {
  Walk { gateway: Cursor.new(gateway), settlement: Cursor.new(settlement), round, window, groups }
}

inline fn Walk.cursor(self, side: Side) -> edit Cursor {
  if side == :gateway { @gateway } else { @settlement }
}

inline fn Walk.next_step(self) -> Step {
  match @round {
    :same_reference => {
      // Payments with no reference sort first, and aren't copies of one another.
      if records.lacks_reference(@gateway.head) { return :alone(:gateway) }
      if records.lacks_reference(@settlement.head) { return :alone(:settlement) }
      pairing.by_only_partner(@gateway.view(), @settlement.view(), Int.max_value())
    }
    :closest_in_time =>
      pairing.by_closest_partner(@gateway.view(), @settlement.view(), @window.micros())
    :only_one_left => pairing.by_only_partner(@gateway.view(), @settlement.view(), @window.micros())
  }
}

// The head sorts between the other file's previous payment and its head, so if any payment there
// has this reference, one of those two does.
fn Walk.other_file_has_reference(self, side: Side) -> Bool {
  head = @cursor(side).head
  other = if side == :gateway { @settlement } else { @gateway }
  records.share_reference(head, other.previous) or records.share_reference(head, other.head)
}

inline fn Walk.pass(edit self, side: Side, edit passed: Block) {
  passed.add(@cursor(side).head)
  @cursor(side).advance()
}

pub fn Walk.is_done(self) -> Bool { @gateway.head.is_empty() and @settlement.head.is_empty() }

// Has the walk pause once either file's payments that are left alone would take `bytes` to sort.
pub fn Walk.start_lap(edit self, bytes: Int) { @lap_room = [bytes; 2] }

// Takes steps until it has passed `size` bytes of records. Returns none at the end of a lap or of
// both files.
pub fn Walk.next_stretch(edit self, size: Size) -> Stretch? {
  require size > 0

  if @is_done() or @lap_room.any(room => room <= 0) { return none }
  var stretch = Stretch { decisions: [], records: Block.new(size + size / 16) }
  while stretch.records.bytes.size < size and not @is_done() {
    step = @next_step()
    if step is :opens_group(_) { @groups += 1 }
    if step is :alone(side) {
      @lap_room[Int(side)] -= sorter.memory_to_sort(header_size + @cursor(side).head.size, 1)
    }

    var is_reference_in_other_file = false
    match step {
      :pair => {
        @pass(:gateway, edit stretch.records)
        @pass(:settlement, edit stretch.records)
      }
      :alone(side) | :opens_group(side) | :joins_group(side) => {
        is_reference_in_other_file = @round == :same_reference and @other_file_has_reference(side)
        @pass(side, edit stretch.records)
      }
    }

    stretch.decisions.push(Decision { step, group: @groups, is_reference_in_other_file })
  }

  stretch
}
