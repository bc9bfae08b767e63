// Puts a run's results in place. Rows go to drafts, which replace an earlier run's files only at
// the end. totals.csv is removed first and put back last, so it's there only if the folder holds
// one whole run.
import io
import tasks
import ./drafts { Drafts }
import ./permissions
import ./syncing
import ./totals { Outcome, Totals }

fn result_name(outcome: Outcome) -> Text { "{outcome.name}.csv" }
fn draft_name(result: Str) -> Text { "{result}.partial" }

const totals_name = "totals.csv"

fn result_names() -> List<Text> {
  Outcome.all.map(outcome => result_name(outcome)) + [totals_name]
}

// Whether a run would replace or remove this file.
pub fn would_overwrite(folder: Path, file: Path) -> Bool {
  result_names()
    .flat_map(name => [name, draft_name(name), permissions.stand_in_name(name)])
    .any(name => io.is_same_file(file, "{folder}/{name}"))
}

pub type FolderInUse {}

// Each export's count of rejected lines, which together are over `limit`.
pub data TooManyRejected { gateway: Int, settlement: Int, limit: Int }

TooManyRejected is Shown {
  fn text(self) -> LogLine {
    "rejected {@gateway} gateway and {@settlement} settlement lines, over --max-rejected {@limit}"
  }
}

// Has `fill` write all the rows and return their totals, and then puts the files in place. If it
// fails with TooManyRejected, the folder is left with rejected.csv as its only result.
pub fn save<E>(
  path: Path,
  fill: fn(Drafts) -> Totals fails E | io.Error | TooManyRejected,
) -> Totals {
  folder = io.Folder.open_or_create(path)  // The run stays here, wherever `path` comes to lead.
  _lock = folder.lock(0s) catch io.Error { reason: :busy, .. } { fail FolderInUse {} }
  remove_drafts(folder)  // A run that was killed leaves them.
  write_and_publish(folder, fill) catch failure {
    // The first failure is the one to report, and the next run removes any drafts that stay.
    remove_drafts(folder) catch _ {}
    fail failure
  }
}

fn remove_drafts(folder: io.Folder) {
  for name in result_names() { folder.remove(draft_name(name), durable: false) }
}

fn create_draft(folder: io.Folder, result: Str) -> io.File {
  folder.create_new(draft_name(result), replacing: permissions.holder(folder, result))
}

fn write_and_publish<E>(
  folder: io.Folder,
  fill: fn(Drafts) -> Totals fails E | io.Error | TooManyRejected,
) -> Totals {
  // Results are put in place in one of two ways. A run that stops never goes on to get a
  // totals.csv, so it can't look complete.
  claim never uses io.Folder.rename except [publish_all, publish_only_rejected]
  claim before publish_all { publish_only_rejected never called }

  drafts = Drafts.create(folder, outcome => create_draft(folder, result_name(outcome)))
  sums = tasks.cancel_when(
    () => fill(drafts),
    () => syncing.run_until_canceled(drafts.files),
  ) catch TooManyRejected(stop) {
    publish_only_rejected(folder, drafts.into_rejected())
    fail stop
  }

  publish_all(folder, drafts, sums)
  sums
}

fn publish_all(folder: io.Folder, take drafts: Drafts, sums: Totals) {
  // No result is put in place unless the totals balance, the drafts are on disk and totals.csv is
  // gone.
  claim before io.Folder.rename(_, _, _) {
    last Totals.is_balanced returned true
      and sync_drafts returned _
      and sync_totals returned _
      and remove_totals returned _
  }

  // And totals.csv only comes back once each of the others has replaced its own file.
  claim before publish_totals(_) {
    io.Folder.rename.calls.size == 7 and io.Folder.rename never failed
  }

  claim before publish_totals(_) {
    every outcome: Outcome {
      io.Folder.rename(_, draft_name(result_name(outcome)), result_name(outcome)) returned _
    }
  }

  if not sums.is_balanced() { panic("the results don't add back to the input") }
  files = drafts.into_files()
  totals_file = draft_totals(folder, sums)
  for outcome in Outcome.all {
    permissions.update(folder, result_name(outcome), files[Int(outcome)])
  }

  permissions.update(folder, totals_name, totals_file)
  sync_drafts(files)
  sync_totals(totals_file)

  remove_totals(folder)
  for index, outcome in Outcome.all {
    invariant every done in Outcome.all[..index] {
      io.Folder.rename(_, draft_name(result_name(done)), result_name(done)) returned _
    }

    folder.rename(draft_name(result_name(outcome)), result_name(outcome))
  }

  publish_totals(folder)
  for name in result_names() { permissions.remove_stand_in(folder, name) }
}

// An earlier run's results go first, so that they're never found beside this one's rejected.csv.
fn publish_only_rejected(folder: io.Folder, take draft: io.File) {
  claim before io.Folder.rename(_, _, _) { sync_drafts returned _ and remove_totals returned _ }
  claim before io.Folder.rename(_, _, to) {
    to == result_name(:rejected) and every outcome: Outcome {
      outcome == :rejected or io.Folder.remove(_, result_name(outcome)) returned _
    }
  }

  claim if succeeds {
    io.Folder.rename(_, draft_name(result_name(:rejected)), result_name(:rejected)) returned _
  }

  permissions.update(folder, result_name(:rejected), draft)
  sync_drafts([draft])
  remove_totals(folder)
  for outcome in Outcome.all {
    if outcome != :rejected { permissions.remove_result(folder, result_name(outcome)) }
  }

  folder.rename(draft_name(result_name(:rejected)), result_name(:rejected))
}

fn draft_totals(folder: io.Folder, sums: Totals) -> io.File {
  draft = create_draft(folder, totals_name)
  sums.write_csv(line => draft.add(line))
  draft
}

fn sync_drafts(take files: List<io.File>) {
  claim if succeeds {
    io.File.sync.calls.size == files.size and io.File.sync never failed
  }

  for file in take files { file.sync() }
}

fn sync_totals(take file: io.File) {
  claim if succeeds { io.File.sync returned _ }

  file.sync()
}

fn remove_totals(folder: io.Folder) {
  claim if succeeds { io.Folder.remove(_, totals_name) returned _ }

  permissions.remove_result(folder, totals_name)
}

fn publish_totals(folder: io.Folder) { folder.rename(draft_name(totals_name), totals_name) }
