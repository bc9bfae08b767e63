// A whole reconciliation: sorts both exports, and puts their payments through the rounds.
import cores
import ./block { Block, header_size, record_at }
import ./budget { Budget }
import ./exports { Export }
import ./payment { Payment, Side }
import ./records
import ./results { Results }
import ./rows { Rows }
import ./sorter { Sorted, Sorter }
import ./totals { Totals }
import ./walk { Round, Stretch, Walk }

// The scratch files go in `folder` too, since the system's temporary folder is often in memory.
pub data Job { gateway: Path, settlement: Path, folder: Path, window: Duration, budget: Budget }

pub fn reconcile(job: Job) -> Totals {
  // Both headers are read first, so that a wrong file is reported at once and nothing is created.
  var opened: (Export, Export)? = (
    Export.open(job.gateway, :gateway, job.budget),
    Export.open(job.settlement, :settlement, job.budget),
  )

  results.save(job.folder, drafts => {
    (gateway, settlement) = opened.take() else panic("save calls this once")
    var sums = Totals.new()
    var unsettled = Unsettled {
      gateway: gateway.sort(job.folder, drafts, edit sums),
      settlement: settlement.sort(job.folder, drafts, edit sums),
      groups: 0,
    }

    for round in Round.all {
      unsettled = run_round(round, unsettled, job, drafts, edit sums)
    }

    sums
  })
}

// The payments that have no result yet. A round is given nothing else, so it can't override one.
type Unsettled { gateway: Sorted, settlement: Sorted, groups: Int }

type Collected { gateway: Sorter, settlement: Sorter, sums: Totals }

fn run_round(
  round: Round,
  take input: Unsettled,
  job: Job,
  drafts: Results,
  edit sums: Totals,
) -> Unsettled {
  limits = job.budget.sorting
  piece_bytes = job.budget.piece_bytes
  var walking = Walk.new(take input.gateway, take input.settlement, round, job.window, input.groups)
  var collected = Collected {
    gateway: Sorter.new(job.folder, limits),
    settlement: Sorter.new(job.folder, limits),
    sums: replace(edit sums, Totals.new()),
  }

  while not walking.is_done() {
    walking.start_lap(limits.lap_bytes())
    (collected, walking) = cores.fold_stream(
      walking,
      (edit source) => source.next_stretch(piece_bytes),
      :in_order,
      collected,
      stretch => settle(stretch, round),
      (edit sink, take settled) => {
        drafts.write(settled.rows)
        sink.sums.add_all(settled.rows.postings)
        sink.gateway.add(settled.leftovers[Int(Side.gateway)].bytes)
        sink.settlement.add(settled.leftovers[Int(Side.settlement)].bytes)
      },
    )

    collected.gateway.spill()
    collected.settlement.spill()
  }

  groups = walking.groups
  _ = take walking  // This frees the round's scratch files and buffers before the next merge.
  sums = take collected.sums
  Unsettled {
    gateway: (take collected.gateway).finish(job.folder),
    settlement: (take collected.settlement).finish(job.folder),
    groups,
  }
}

// `leftovers` has each side's payments for the next round.
data Settled { rows: Rows, leftovers: [Block; 2] }

// Gives each payment of a stretch a row, or passes it on.
fn settle(stretch: Stretch, round: Round) -> Settled {
  var settled = Settled { rows: Rows.new(), leftovers: [Block.new(), Block.new()] }
  var at = 0
  for decision in stretch.decisions {
    var payment = next_payment(stretch.records, edit at, round)
    if decision.is_reference_in_other_file { payment.is_reference_in_other_file = true }
    match decision.step {
      :pair => settled.add_pair(round, payment, next_payment(stretch.records, edit at, round))
      :alone(side) => settled.add_alone(round, side, payment)
      :opens_group(side) | :joins_group(side) => {
        reason: rows.Ambiguity = if round == :same_reference {
          :same_reference
        } else {
          :close_in_time
        }

        settled.rows.add_ambiguous(decision.group, reason, side, payment)
      }
    }
  }

  settled
}

inline fn next_payment(passed: Block, edit at: Int, round: Round) -> Payment {
  from passed

  record = record_at(passed.bytes, at)
  at += header_size + record.size
  records.decode(record, round.order)
}

fn Settled.add_pair(edit self, round: Round, gateway: Payment, settlement: Payment) {
  match round {
    :same_reference => @rows.add_exact(gateway, settlement)
    :closest_in_time | :only_one_left => @rows.add_probable(gateway, settlement)
  }
}

fn Settled.add_alone(edit self, round: Round, side: Side, payment: Payment) {
  match round {
    :same_reference | :closest_in_time => {
      @leftovers[Int(side)].add_with((edit out) => records.encode(payment, :by_amount, edit out))
    }
    :only_one_left => @rows.add_missing(side, payment)
  }
}
