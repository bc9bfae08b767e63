// A whole reconciliation. It sorts by distribution: both exports are dealt into the same ranges of
// references on disk, and each lane then sorts and walks one such bucket at a time. That finds the
// exact matches and the trails. The rest are dealt into ranges of amounts, for rounds 3 and 4.
import cores
import file_details
import io
import tasks
import ./buckets { Plan }
import ./budget { Budget }
import ./cursors { Cursor }
import ./drafts { Drafts }
import ./exports { Export }
import ./fees { Fee }
import ./handover { Handover }
import ./intake { Dealt }
import ./ledger { Ledger }
import ./other_file
import ./outbox { Outbox }
import ./piles { Pile }
import ./records { Order }
import ./results { TooManyRejected }
import ./rows
import ./scratch
import ./spools { Spool }
import ./totals { Totals }
import ./trails { Trail }
import ./turns { Turns }
import ./walk { Sweep, Walk }

pub data Job {
  gateway: Path,
  settlement: Path,
  folder: Path,
  window: Duration,
  fee: Fee = Fee {},
  max_rejected: Int? = none,
  budget: Budget,
}

pub fn reconcile(job: Job) -> Totals {
  // A payment only reaches a result by a step of the walk or with its trail, whose claims say
  // which.
  claim never uses rows.Rows.add_exact except [Walk.add_exact]
  claim never uses Walk.add_exact except [Walk.take_step, Walk.take_plain_pairs]
  claim never uses Cursor.advance except [
    Walk.take_step,
    Walk.take_plain_pairs,
    other_file.flag_mentioned,
  ]
  claim never uses rows.Rows.add_probable except [Walk.take_step]
  claim never uses rows.Rows.add_ambiguous except [Walk.take_step, Trail.hand_on]
  claim never uses rows.Rows.add_explained except [Trail.hand_on]
  claim never uses rows.Rows.add_differing except [Trail.hand_on]
  claim never uses rows.Rows.add_missing except [Walk.take_step]

  // A path may lead elsewhere the next time. So the run opens one folder, and only changes files
  // through that.
  claim never uses files except [
    files.read,
    io.Folder.open_or_create,
    io.Folder.lock,
    io.Folder.create_new,
    io.Folder.rename,
    io.Folder.remove,
    io.Folder.sync,
    io.File.add,
    io.File.write_at,
    io.File.sync,
    file_details.copy_permissions,
    file_details.set_metadata,
  ]

  claim io.Folder.open_or_create.calls.size <= 1

  // The headers come first, so that a wrong file is reported at once and nothing is created.
  exports.check_header(job.gateway, :gateway, job.budget.reading)
  exports.check_header(job.settlement, :settlement, job.budget.reading)

  results.save(job.folder, drafts => with Ledger = ledger.Books.new() {
    // One program may be feeding two pipes, so neither can wait for the other.
    (gateway, settlement) = tasks.all(
      () => exports.open(job.gateway, :gateway, job.budget.reading, drafts.folder),
      () => exports.open(job.settlement, :settlement, job.budget.reading, drafts.folder),
    )

    run_rounds(gateway, settlement, job, drafts)
    Ledger.close()
  })
}

// What the lanes share. `files` has a scratch file for each lane, and `sides` each export's
// payments.
type Run { job: read Job, drafts: read Drafts, plan: Plan, files: List<io.File>, sides: [Dealt; 2] }

fn run_rounds(take gateway: Export, take settlement: Export, job: Job, drafts: Drafts) {
  // The limit is only checked once both exports have been read to their ends. Nothing is matched
  // until it has passed.
  claim before check_rejected(_, _, limit) {
    limit == job.max_rejected and intake.take_in.calls.size == 2 and intake.take_in never failed
  }

  claim before Walk.new { check_rejected returned _ }

  plan = Plan.of(gateway, settlement, job.budget)
  pieces = 1 + (gateway.size() + settlement.size()) / job.budget.reading.piece_bytes
  lanes = List.filled_by(min(pieces, job.budget.cores), lane => lane)
  files = lanes.map(_ => scratch.create(drafts.folder))
  sides = [
    intake.take_in(gateway, plan, files, drafts),
    intake.take_in(settlement, plan, files, drafts),
  ]

  _ = (take gateway, take settlement)  // This frees any copies of pipes.
  check_rejected(
    Ledger.rejected_lines(:gateway),
    Ledger.rejected_lines(:settlement),
    job.max_rejected,
  )
  var run = Run { job, drafts, plan, files, sides }
  leftovers = with Turns = turns.Queue.new(run.plan.by_reference.splitters.buckets()) {
    cores.map(lanes, lane => run.match_by_reference(lane))
  }

  // The later rounds are given nothing but leftovers, so they can't override an exact match.
  for side, edit dealt in run.sides {
    (dealt.by_reference, dealt.mentions) = ([], [])
    for piles in leftovers { dealt.by_amount.push(piles[side]) }
  }

  with Turns = turns.Queue.new(run.plan.by_amount.splitters.buckets()) {
    _ = cores.map(lanes, _ => run.match_by_time())
  }
}

fn check_rejected(gateway: Int, settlement: Int, max_rejected: Int?) {
  claim fails == (max_rejected is some(most) and gateway + settlement > most)

  if max_rejected is some(limit) and gateway + settlement > limit {
    fail TooManyRejected { gateway, settlement, limit }
  }
}

fn Run.start_lane(self, order: Order) -> (Walk, Outbox) {
  (folder, limits) = (@drafts.folder, @job.budget.sorting)
  var cursors = [Cursor.new(folder, limits), Cursor.new(folder, limits)], most_bytes = 0
  for side, edit cursor in cursors {
    most_bytes += cursor.prepare_for(@sides[side].piles(order), @sides[side].mentions)
  }

  trail = Trail.new(@job.fee, folder, limits.buffer_bytes)
  leftovers = [Spool.new(folder, limits.buffer_bytes), Spool.new(folder, limits.buffer_bytes)]
  numberings = [@sides[0].numbering, @sides[1].numbering]
  walk = Walk.new(cursors, numberings, @job.window, trail, leftovers)

  // An exact match's row is usually a little shorter than its two records.
  exact_bytes = if order == :by_reference { most_bytes } else { 0 }
  (walk, Outbox.new(@drafts, @job.budget.rows_bytes, exact_bytes))
}

fn Run.load(self, edit walk: Walk, order: Order, bucket: Size, edit outbox: Outbox) {
  claim if succeeds { walk.is_at_start() }

  for side, edit cursor in walk.cursors {
    invariant every done in 0..side { walk.cursors[done].is_at_start() }

    cursor.load(
      @files,
      @sides[side].piles(order),
      bucket,
      @plan.splitters(order).shared_bytes(bucket),
    )
    outbox.check_turn()
  }
}

fn Run.take_steps(self, edit walk: Walk, sweep: Sweep, bucket: Size, edit outbox: Outbox) {
  proved require walk.is_on_course(sweep)
  claim if succeeds { walk.is_on_course(sweep) }

  size = @job.budget.reading.piece_bytes
  outbox.add(
    is_late: sweep == :only_one_left,
    (edit rows) => walk.take_steps(sweep, size, edit rows),
  )

  // A payment in the wrong bucket would miss its partners, and the totals would still balance.
  for cursor in walk.cursors {
    if not cursor.is_within(@plan.splitters(sweep.order), bucket, sweep.order) {
      panic("a bucket only has keys in its range")
    }
  }
}

// Takes buckets through rounds 1 and 2, and returns each side's leftovers.
fn Run.match_by_reference(self, lane: Size) -> [Pile; 2] {
  claim before other_file.flag_mentioned { last Walk.is_finished returned true }

  var (walk, outbox) = @start_lane(:by_reference)
  var handover = Handover.new(@plan, @sides, @files, lane, @job.budget.reading.piece_bytes)
  while outbox.start_bucket() is some(bucket) {
    @load(edit walk, :by_reference, bucket, edit outbox)
    while not walk.is_finished() {
      @take_steps(edit walk, :same_reference, bucket, edit outbox)
      handover.deal_or_hold(bucket, edit walk.leftovers)
    }

    outbox.end_bucket(replace(edit walk.groups, 0))
    handover.deal_held(bucket, edit walk.leftovers, edit walk.cursors, edit outbox)
  }

  handover.finish()
}

// Takes buckets through rounds 3 and 4.
fn Run.match_by_time(self) {
  var (walk, outbox) = @start_lane(:by_amount)
  while outbox.start_bucket() is some(bucket) {
    @load(edit walk, :by_amount, bucket, edit outbox)
    @finish_sweep(edit walk, :closest_in_time, bucket, edit outbox)
    walk.cursors[0].rewind()
    walk.cursors[1].rewind()
    @finish_sweep(edit walk, :only_one_left, bucket, edit outbox)
    outbox.end_bucket(replace(edit walk.groups, 0))
  }
}

fn Run.finish_sweep(self, edit walk: Walk, sweep: Sweep, bucket: Size, edit outbox: Outbox) {
  proved require walk.is_at_start()

  while not walk.is_done() { @take_steps(edit walk, sweep, bucket, edit outbox) }
}
