// The folder of results. Rows go to drafts, which replace an earlier run's files only at the end.
// totals.csv is removed first and put back last, so it's there only if the folder holds one whole
// run.
import file_changes
import io
import tasks
import ./rows { Rows }
import ./totals { Outcome, Totals }

// `late` has the probable matches that go after all the others.
pub type Results { drafts: List<io.File>, late: io.File }

fn result_path(folder: Path, outcome: Outcome) -> Path { "{folder}/{outcome.name}.csv" }
fn draft_path(folder: Path, outcome: Outcome) -> Path { "{folder}/{outcome.name}.csv.partial" }
fn totals_path(folder: Path) -> Path { "{folder}/totals.csv" }
fn totals_draft_path(folder: Path) -> Path { "{folder}/totals.csv.partial" }

// Whether a run would replace or remove this file.
pub fn would_overwrite(folder: Path, file: Path) -> Bool {
  io.is_same_file(file, totals_path(folder))
    or io.is_same_file(file, totals_draft_path(folder))
    or Outcome.all.any(outcome => {
      io.is_same_file(file, result_path(folder, outcome))
        or io.is_same_file(file, draft_path(folder, outcome))
    })
}

pub type FolderInUse {}

// Each export's count of rejected lines, which together are over `limit`.
pub data TooManyRejected { gateway: Int, settlement: Int, limit: Int }

TooManyRejected is Shown {
  fn text(self) -> LogLine {
    "rejected {@gateway} gateway and {@settlement} settlement lines, over --max-rejected {@limit}"
  }
}

// Has `fill` write all the rows and return their totals, and then puts the files in place. If it
// fails with TooManyRejected, the folder is left with rejected.csv as its only result.
pub fn save<E>(
  folder: Path,
  fill: fn(Results) -> Totals fails E | io.Error | TooManyRejected,
) -> Totals {
  io.make_folders(folder)
  _lock = io.lock("{folder}/", 0s) catch io.Error { reason: :busy, .. } { fail FolderInUse {} }
  remove_drafts(folder)  // A run that was killed leaves them.
  write_and_publish(folder, fill) catch failure {
    // The first failure is the one to report, and the next run removes any drafts that stay.
    remove_drafts(folder) catch _ {}
    fail failure
  }
}

fn remove_drafts(folder: Path) {
  for outcome in Outcome.all { io.remove(draft_path(folder, outcome), durable: false) }
  io.remove(totals_draft_path(folder), durable: false)
}

fn write_and_publish<E>(
  folder: Path,
  fill: fn(Results) -> Totals fails E | io.Error | TooManyRejected,
) -> Totals {
  // Results are put in place in one of two ways. A run that stops never goes on to get a
  // totals.csv, so it can't look complete.
  claim never uses io.rename except [publish_all, publish_only_rejected]
  claim before publish_all { publish_only_rejected never called }

  var results = Results { drafts: [], late: file_changes.create_unnamed(folder) }
  for outcome in Outcome.all {
    draft = io.create_new(draft_path(folder, outcome), replacing: result_path(folder, outcome))
    draft.add("{rows.header(outcome)}\n")
    results.drafts.push(draft)
  }

  sums = tasks.cancel_when(
    () => fill(results),
    () => results.keep_syncing(),
  ) catch TooManyRejected(stop) {
    publish_only_rejected(folder, results.drafts.remove(Int(Outcome.rejected)))
    fail stop
  }

  publish_all(folder, results, sums)
  sums
}

fn publish_all(folder: Path, take results: Results, sums: Totals) {
  // No result is put in place unless the totals balance, the drafts are on disk and totals.csv is
  // gone.
  claim before io.rename(_, _) {
    last Totals.is_balanced returned true and sync_drafts returned _ and remove_totals returned _
  }

  // And totals.csv only comes back once each of the others has replaced its own file.
  claim before publish_totals(_) { io.rename.calls.size == 7 and io.rename never failed }
  claim before publish_totals(_) {
    every outcome: Outcome {
      io.rename(draft_path(folder, outcome), result_path(folder, outcome)) returned _
    }
  }

  if not sums.is_balanced() { panic("the results don't add back to the input") }
  results.late.read_with(text => results.add(:probable, text))
  results.drafts.push(draft_totals(folder, sums))
  sync_drafts(take results.drafts)

  remove_totals(folder)
  for index, outcome in Outcome.all {
    invariant every done in Outcome.all[..index] {
      io.rename(draft_path(folder, done), result_path(folder, done)) returned _
    }

    io.rename(draft_path(folder, outcome), result_path(folder, outcome))
  }

  publish_totals(folder)
}

// An earlier run's results go first, so that they're never found beside this one's rejected.csv.
fn publish_only_rejected(folder: Path, take draft: io.File) {
  claim before io.rename(_, _) { sync_drafts returned _ and remove_totals returned _ }
  claim before io.rename(_, to) {
    to == result_path(folder, :rejected) and every outcome: Outcome {
      outcome == :rejected or io.remove(result_path(folder, outcome)) returned _
    }
  }

  claim if succeeds {
    io.rename(draft_path(folder, :rejected), result_path(folder, :rejected)) returned _
  }

  sync_drafts([draft])
  remove_totals(folder)
  for outcome in Outcome.all {
    if outcome != :rejected { io.remove(result_path(folder, outcome)) }
  }

  io.rename(draft_path(folder, :rejected), result_path(folder, :rejected))
}

fn draft_totals(folder: Path, sums: Totals) -> io.File {
  draft = io.create_new(totals_draft_path(folder), replacing: totals_path(folder))
  sums.write_csv(line => draft.add(line))
  draft
}

fn sync_drafts(take drafts: List<io.File>) {
  claim if succeeds {
    io.File.sync.calls.size == drafts.size and io.File.sync never failed
  }

  for draft in take drafts { draft.sync() }
}

fn remove_totals(folder: Path) {
  claim if succeeds { io.remove(totals_path(folder)) returned _ }

  io.remove(totals_path(folder))
}

fn publish_totals(folder: Path) { io.rename(totals_draft_path(folder), totals_path(folder)) }

const min_sync_bytes = 1 << 20

// Keeps the disk busy while the rows are made, so that the last sync has little left to do. It runs
// until it's canceled, but only when the task that makes the rows waits or yields.
fn Results.keep_syncing(self) {
  var synced = @drafts.map(_ => 0)
  while tasks.sleep(5ms) == :woke {
    for index, draft in @drafts {
      size = draft.size() catch _ { return }
      if size < synced[index] + min_sync_bytes { continue }
      synced[index] = size

      // After a sync has failed, so does every later one of that file, and the last is reported.
      tasks.uncanceled(forever, () => draft.sync()) catch _ {}
    }
  }
}

// Call this every so often while making rows.
pub fn Results.let_sync_begin(self) { _ = tasks.yield_now() }

pub fn Results.add(self, outcome: Outcome, text: [u8]) { @drafts[Int(outcome)].add(text) }

const renumbered_bytes = 32 << 10

// Renumbering makes a copy, so this does a few rows at a time.
fn Results.add_ambiguous(self, text: [u8], earlier_groups: Int) {
  var rest = text
  while not rest.is_empty() {
    least = min(renumbered_bytes, rest.size - 1)
    end = least + rest[least..].find_or_end('\n') + 1
    @add(:ambiguous, rows.renumbered(rest[..end], 0, earlier_groups))
    rest = rest[end..]
  }
}

// `earlier_groups` is added to the number of each row's group.
pub fn Results.write(self, written: Rows, earlier_groups: Int = 0, is_late: Bool = false) {
  for outcome in Outcome.all {
    text = written.text(outcome)
    if text.is_empty() { continue }
    match outcome {
      :ambiguous => @add_ambiguous(text, earlier_groups)
      :probable if is_late => @late.add(text)
      else => @add(outcome, text)
    }
  }
}
