import file_details
import sim
import system { FakeDisk }
import tasks
import ./faults { Fault }
import ./lines { Rejection }
import ./rows { Rows }

with Fs, Disk, FileInfo, FileControl = FakeDisk.new()

fn reject_line(drafts: Drafts, number: Size) -> Totals {
  var written = Rows.new()
  written.postings.count_input(:gateway, none)
  written.add_rejected(:gateway, number, "", Rejection { reason: :blank_line })
  drafts.write(written)
  var sums = Totals.new()
  sums.add_all(written.postings)
  sums
}

const names: List<Text> = [
  "ambiguous.csv", "differing.csv", "exact.csv", "explained.csv", "missing.csv", "probable.csv",
  "rejected.csv", "totals.csv",
]

test "a run replaces the last one's files, and any drafts that it left" {
  _ = save("out", drafts => reject_line(drafts, 2))
  for name in names {
    io.save("out/{name}.partial", "left by a run that was killed")
  }

  _ = save("out", drafts => reject_line(drafts, 3))
  expect io.list_names("out") == names
  expect io.read_text("out/rejected.csv") == "file,line,reason,text\ngateway,3,blank_line,\n"
}

test "every result, draft and stand-in counts as a file that a run would overwrite" {
  io.make_folders("out")
  for name in names + ["gateway.csv"] {
    paths: List<Path> = ["out/{name}", "out/{name}.partial", "out/{name}.permissions"]
    for path in paths {
      io.save(path, "an export")
      expect would_overwrite("out", path) == (name != "gateway.csv")
    }
  }
}

fn permissions(name: Str) -> Int {
  found = file_details.metadata("out/{name}", true) else panic("there's no {name}")
  found.mode & 0o777
}

fn chmod_all(mode: Mode) {
  for name in names { file_details.chmod("out/{name}", mode) }
}

test "totals that were made private stay so" {
  _ = save("out", drafts => reject_line(drafts, 2))
  file_details.chmod("out/totals.csv", 0o600)
  _ = save("out", drafts => reject_line(drafts, 3))
  expect permissions("totals.csv") == 0o600
}

test "a run never changes who may use any of its files" (seed: u8) {
  _ = save("out", drafts => reject_line(drafts, 2))
  found = io.list_names("out")
  modes = List.filled_by(found.size, index => 0o600 + (Int(seed) + index) % 0o100)
  for index, name in found { file_details.chmod("out/{name}", modes[index]) }
  _ = save("out", drafts => reject_line(drafts, 3))
  expect found.map(name => permissions(name)) == modes
}

test "a run that fails leaves the last one's files" {
  _ = save("out", drafts => reject_line(drafts, 2))
  expect save("out", drafts => {
    Fs.free_bytes = 0
    reject_line(drafts, 3)
  }) fails io.Error { reason: :full, .. }

  expect io.list_names("out") == names
  expect io.read_text("out/rejected.csv") == "file,line,reason,text\ngateway,2,blank_line,\n"
}

fn stop_at_line(drafts: Drafts, number: Size) -> Totals {
  _ = reject_line(drafts, number)
  fail TooManyRejected { gateway: 1, settlement: 0, limit: 0 }
}

test "a run with too many rejected lines leaves rejected.csv as the only result" {
  has_run = each(false, true)
  if has_run { _ = save("out", drafts => reject_line(drafts, 2)) }
  io.make_folders("out")
  io.save("out/notes.txt", "not a result")
  expect save("out", drafts => stop_at_line(drafts, 3)) fails TooManyRejected { .. }
  removed = names.filter(name => has_run and name != "rejected.csv")
  expect io.list_names("out")
    == (removed.map(name => "{name}.permissions") + ["notes.txt", "rejected.csv"]).sorted()
  expect io.read_text("out/rejected.csv") == "file,line,reason,text\ngateway,3,blank_line,\n"
}

test "a stopped run's rejected.csv keeps its permissions" {
  _ = save("out", drafts => reject_line(drafts, 2))
  file_details.chmod("out/rejected.csv", 0o600)
  expect save("out", drafts => stop_at_line(drafts, 3)) fails TooManyRejected { .. }
  expect permissions("rejected.csv") == 0o600
}

test "the results that a stopped run removed come back as private as they were" {
  _ = save("out", drafts => reject_line(drafts, 2))
  chmod_all(0o600)
  expect save("out", drafts => stop_at_line(drafts, 3)) fails TooManyRejected { .. }
  _ = save("out", drafts => reject_line(drafts, 4))
  expect io.list_names("out") == names
  expect names.map(name => permissions(name)) == List.filled(names.size, 0o600)
}

test "a stopped run whose rows can't be synced reports that, and leaves the last run's files" {
  _ = save("out", drafts => reject_line(drafts, 2))
  expect save("out", drafts => {
    drafts.add(:rejected, List.filled(syncing.min_bytes, u8('\n')))
    Fs.failing_changes = [0]
    _ = tasks.sleep(1s)
    Fs.failing_changes = []
    stop_at_line(drafts, 3)
  }) fails io.Error { .. }

  expect io.list_names("out") == names
  expect io.read_text("out/rejected.csv") == "file,line,reason,text\ngateway,2,blank_line,\n"
}

// This is more than the changes that a run makes, as a test checks.
const last_change = 120

type Change = Int where 0 <= it <= last_change
type Mode = Int where 0 <= it <= 0o777
data Chmod { result: Int where 0 <= it <= 7, mode: Mode }

// A run, and how the user changes the results before it and while it's making its rows. Any fault
// comes at `change`.
data Night { before: List<Chmod>, during: Chmod?, is_stopped: Bool, fault: Fault?, change: Change }

fn Chmod.apply(self, edit last_modes: List<Int>) {
  path: Path = "out/{names[@result]}"
  if not io.exists(path) { return }
  file_details.chmod(path, 0o600)
  file = io.open(path)
  file_details.chmod(path, @mode)
  file.sync()
  io.sync("out")
  last_modes[@result] = @mode
}

// Returns whether the run got to its end. The fault is counted from when the rows are made.
fn Night.pass(self, edit last_modes: List<Int>) -> Bool {
  for chmod in @before { chmod.apply(edit last_modes) }
  var has_ended = true
  _ = save("out", drafts => {
    if @during is some(chmod) { chmod.apply(edit last_modes) }
    if @fault is some(fault) { fault.arrange(@change) }
    if @is_stopped { stop_at_line(drafts, 2) } else { reject_line(drafts, 2) }
  }) catch failure {
    has_ended = failure is TooManyRejected(_)
    Totals.new()
  }

  if @fault is some(fault) { fault.recover() }
  has_ended
}

fn expect_permissions_outlast(nights: [Night]) {
  Fs.ignores_modes = true  // As root, who can read any result. A test below has other users.
  _ = save("out", drafts => reject_line(drafts, 2))
  var last_modes = List.filled(names.size, 0)
  for result in 0..names.size {
    Chmod { result, mode: 0o600 + result }.apply(edit last_modes)
  }

  for night in nights {
    has_ended = night.pass(edit last_modes)
    if night.fault is none or (night.fault == :kill and night.change == last_change) {
      expect has_ended
    }

    for entry in io.list("out") {
      if names.find(entry.name) is some(index) {
        expect permissions(entry.name) == last_modes[index] and entry.stat.size > 0
      } else {
        expect entry.stat.size == 0 or entry.name.ends_with(".partial") or is_scratch(entry.name)
      }
    }
  }

  _ = save("out", drafts => reject_line(drafts, 2))
  expect io.list_names("out").filter(name => not is_scratch(name)) == names
  expect names.map(name => permissions(name)) == last_modes
}

fn is_scratch(name: Str) -> Bool { name.starts_with("tmp-") }

test "a result has the permissions that it last had, whatever became of the runs" (
  nights: List<Night>,
) {
  set_time_limit(120s)
  expect_permissions_outlast(nights)
}

test "results keep their permissions wherever a run ends, after a whole run or one that stopped" {
  set_time_limit(120s)
  change = each(0..=last_change)
  fault: Fault = each(:failed_change, :kill, :power_cut(0), :power_cut(1))
  earlier = Night { before: [], during: none, is_stopped: each(false, true), fault: none, change }
  night = Night { ..earlier, is_stopped: each(false, true), fault }
  expect_permissions_outlast([earlier, night])
}

test "results keep their permissions if a power cut undoes a killed run's last rename" {
  set_time_limit(120s)
  _ = save("out", drafts => reject_line(drafts, 2))
  chmod_all(0o600)
  expect save("out", drafts => stop_at_line(drafts, 3)) fails TooManyRejected { .. }
  io.save_private("out/totals.csv.partial", "totals")
  io.rename("out/totals.csv.partial", "out/totals.csv", durable: false)

  Disk.power_loss_after = each(0..60)
  _ = save("out", drafts => stop_at_line(drafts, 3)) catch _ { Totals.new() }
  Disk.restart(each(0..24))
  _ = save("out", drafts => reject_line(drafts, 4))
  expect permissions("totals.csv") == 0o600
}

test "a result that this user may not read, or whose group isn't theirs, is never opened up" {
  _ = save("out", drafts => reject_line(drafts, 2))
  (mode, group, expected) = each(
    (0o000, 0, 0o000),
    (0o200, 0, 0o200),
    (0o040, 0, 0o000),
    (0o600, 9, 0o600),
    (0o640, 9, 0o600),
    (0o664, 9, 0o644),
  )

  is_during = each(false, true)
  for name in names { file_details.chown("out/{name}", 7, group) }
  file_details.chown("out", 7, 0)
  Fs.user = 7
  if not is_during { chmod_all(mode) }
  is_stopped = each(false, true)
  _ = save("out", drafts => {
    if is_during { chmod_all(mode) }
    if is_stopped { stop_at_line(drafts, 3) } else { reject_line(drafts, 3) }
  }) catch TooManyRejected(_) {
    Totals.new()
  }

  _ = save("out", drafts => reject_line(drafts, 4))
  expect names.map(name => permissions(name)) == List.filled(names.size, expected)
}

test "results that don't add up are never published" {
  sim.allow_panics(1)
  expect tasks.isolated(
    () => save("out", drafts => {
      var sums = reject_line(drafts, 2), lost = totals.Postings.new()
      lost.count_input(:gateway, none)
      sums.add_all(lost)
      sums
    }).is_balanced()
  ) fails tasks.StopReport { .. }
  expect not io.exists("out/totals.csv") and not io.exists("out/rejected.csv")
}

test "a folder takes one run at a time" {
  _ = save("out", drafts => {
    expect save("out", other => reject_line(other, 3)) fails FolderInUse {}
    reject_line(drafts, 2)
  })
}

fn move_and_run_again() {
  io.rename("out", "old")
  _ = save("out", other => reject_line(other, 3)) catch FolderInUse(_) {
    panic("it's a new folder")
  }
}

test "a run whose folder is moved ends there, and leaves the next run's results alone" {
  is_stopped = each(false, true)
  _ = save("out", drafts => {
    move_and_run_again()
    if is_stopped { stop_at_line(drafts, 2) } else { reject_line(drafts, 2) }
  }) catch TooManyRejected(_) {
    Totals.new()
  }

  expect io.list_names("out") == names
  expect io.read_text("out/rejected.csv") == "file,line,reason,text\ngateway,3,blank_line,\n"
  expect io.read_text("old/rejected.csv") == "file,line,reason,text\ngateway,2,blank_line,\n"
  expect io.exists("old/totals.csv") == not is_stopped
}

test "a sync that fails while rows are still being made fails the run" {
  expect save("out", drafts => {
    drafts.add(:exact, List.filled(syncing.min_bytes, u8('\n')))
    Fs.failing_changes = [0]
    _ = tasks.sleep(1s)
    Fs.failing_changes = []
    Totals.new()
  }) fails io.Error { .. }

  expect io.list_names("out").is_empty()
}

test "the rows go on being made if the disk once fails to give a draft's size" {
  _ = save("out", drafts => {
    Disk.size.answer_next(:failed(:other))
    expect tasks.sleep(1s) == :woke
    reject_line(drafts, 2)
  })

  expect io.read_text("out/rejected.csv") == "file,line,reason,text\ngateway,2,blank_line,\n"
}
