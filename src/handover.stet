// Hands what a lane's rounds 1 and 2 leave over to round 3, by dealing it into buckets by amount.
// On the way, the leftovers are checked against the other export's mentions.
import io
import ./buckets { Plan }
import ./cursors { Cursor }
import ./intake { Dealt }
import ./other_file
import ./outbox { Outbox }
import ./piles { Dealer, Pile, Writer }
import ./spools { Spool }

// `files` has a scratch file for each lane, and `sides` and `dealers` an item for each side.
pub type Handover {
  plan: read Plan,
  sides: [Dealt],
  files: [io.File],
  lane: Size,
  dealers: [Dealer; 2],
  writer: Writer,
}

pub fn Handover.new(
  plan: Plan,
  sides: [Dealt],
  files: [io.File],
  lane: Size,
  write_bytes: Size,
) -> Handover {
  writer = Writer.new(files[lane], write_bytes)
  dealers = [plan.by_amount.dealer(), plan.by_amount.dealer()]
  Handover { plan, sides, files, lane, dealers, writer }
}

// Call this as a bucket is walked. A side's leftovers are dealt at once, unless the other side has
// mentions in the bucket. Then they're held in their spool for `deal_held`.
pub fn Handover.deal_or_hold(edit self, bucket: Size, edit leftovers: [Spool; 2]) {
  for side, edit left in leftovers {
    if @sides[1 - side].has_mentions(bucket) {
      left.spill_if_full()
    } else {
      @dealers[side].deal(edit left.records, edit @writer)
    }
  }
}

// Flags and deals the leftovers that were held. A lane's share of the budget only has room for two
// cursors, so this loads the mentions into those that the bucket's walk has finished with.
pub fn Handover.deal_held(
  edit self,
  bucket: Size,
  edit leftovers: [Spool; 2],
  edit idle_cursors: [Cursor; 2],
  edit outbox: Outbox,
) {
  for side, edit left in leftovers {
    if left.is_empty() { continue }
    edit mentions = idle_cursors[1 - side]
    depth = @plan.by_reference.splitters.shared_bytes(bucket)
    mentions.load(@files, @sides[1 - side].mentions, bucket, depth)
    while not left.is_empty() {
      _ = left.take_block((edit held) => {
        other_file.flag_mentioned(edit held, edit mentions)
        @dealers[side].deal(edit held, edit @writer)
      })

      outbox.check_turn()
    }
  }
}

// Returns each side's leftovers.
pub fn Handover.finish(take self) -> [Pile; 2] {
  piles = [@dealers[0].finish(@lane, edit @writer), @dealers[1].finish(@lane, edit @writer)]
  @writer.finish()
  piles
}
