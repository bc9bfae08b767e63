// Compares whole runs with the slow model.
import io
import system { FakeDisk }
import ./jobs {
  fee_for, gateway_sample, job, names_after_stop, saved_files, settlement_sample, tiny,
}
import ./model { Line, Minute, are_alike, minutes_apart, share_a_trail }
import ./model_runs { crowd, run, tangle }

with Fs, Disk, FileInfo, FileControl = FakeDisk.new()

fn expect_matches_model(lines: [Line], window: Int, limits: Budget, fee: Fee = Fee {}) {
  expected = model.groups(lines, window, fee)
  expect run(lines, window, limits, fee) == expected
  expect io.read_text("out/totals.csv") == model.totals(lines, expected)
}

test "a run matches the model" (lines: List<Line>, window: Minute, is_tiny: Bool, fee: Fee) {
  expect_matches_model(lines, window, if is_tiny { tiny } else { Budget.of(budget.min_bytes) }, fee)
}

test "crowded leftovers match the model" {
  seed = each(0..100)
  expect_matches_model(crowd(seed), seed % 7, tiny)
}

test "tangled trails match the model" {
  seed = each(0..100)
  expect_matches_model(tangle(seed), seed % 5, tiny, fee_for(seed))
}

test "those have every outcome" {
  groups = List.filled_by(100, seed => model.groups(tangle(seed), seed % 5, fee_for(seed)))
  expect Set.of(groups.flat_map(found => found.map(group => group.outcome))).size == 8
}

// These look only at the files, and not at the model's rules.
test "no leftover is parted from the other file's with its reference, merchant and currency" {
  seed = each(100..150)
  lines = tangle(seed)
  groups = run(lines, 20, tiny, fee_for(seed))
    .filter(group => group.outcome != "exact" and group.outcome != "same_reference")
  for ours in groups {
    for theirs in groups.filter(group => group != ours) {
      expect not ours.members.any(a => theirs.members.any(b => share_a_trail(lines[a], lines[b])))
    }
  }
}

test "a fee only changes which trails are explained" {
  lines = tangle(each(150..200))
  without = run(lines, 3, tiny)
  generous = run(lines, 3, tiny, Fee { millionths: 1_000_000, fixed_cents: Int.max_value() })
  expect without.map(group => group.members) == generous.map(group => group.members)
  for index, group in without {
    expect generous[index] == group
      or (group.outcome is "differing" | "amounts_differ"
        and generous[index].outcome == "explained")
  }
}

test "no line is lost or doubled, and no missing payment has a partner that's still free" {
  seed = each(100..200)
  (lines, window) = (crowd(seed), seed % 7)
  groups = run(lines, window, tiny)
  expect groups.flat_map(group => group.members).sorted() == List.filled_by(lines.size, i => i)

  free = groups
    .filter(group => group.outcome == "missing" or group.outcome == "close_in_time")
    .flat_map(group => group.members)
  for group in groups.filter(group => group.outcome == "missing") {
    line = lines[group.members[0]]
    expect not free.any(
      other => are_alike(line, lines[other]) and minutes_apart(line, lines[other]) <= window
    )
  }
}

test "neither the window nor the order of the lines changes an exact match" (lines: List<Line>) {
  exact =
    run(lines, 0, tiny).filter(group => group.outcome == "exact").flat_map(group => group.members)
  reversed = run(lines.reversed(), 20, tiny)
    .filter(group => group.outcome == "exact")
    .flat_map(group => group.members)
  expect exact.sorted() == reversed.map(index => lines.size - 1 - index).sorted()
}

test "a file that's missing or has a wrong header creates nothing" {
  io.save("right", gateway_sample)
  io.save("wrong", "reference,merchant\n")
  var paths: List<Path> = ["right", "./{each("wrong", "absent")}"]
  if each(false, true) { paths.reverse() }
  expect reconcile(Job { ..job(), gateway: paths[0], settlement: paths[1] }) fails _
  expect not io.exists("out")
}

// Runs one job over another's results, after `arrange_fault`. Then, whatever has happened, a folder
// with totals.csv has to hold one whole run, and running the job again has to finish it.
fn expect_survives(arrange_fault: fn(), end_fault: fn()) -> Bool {
  _ = run(crowd(1), 3, tiny)
  before = saved_files()

  // The job has a trail that's long enough to go to disk.
  parts = List.filled(6, Line { is_gateway: true, reference: 2, kind: 5, minute: 0 })
  _ = run(crowd(2) + parts, 3, tiny)
  after = saved_files()
  for name, bytes in before { io.save("out/{name}", bytes) }

  arrange_fault()
  has_succeeded = reconcile(job()).is_balanced() catch _ { false }
  end_fault()
  left = saved_files()
  expect left == after or (not has_succeeded and (left == before or not left.has("totals.csv")))

  _ = reconcile(job())
  expect saved_files() == after
  has_succeeded
}

// This is more than the changes that the run makes, as the tests check.
const last_change = 200

test "a disk that fails at any point never leaves results that look whole and aren't" {
  set_time_limit(120s)
  change = each(0..=last_change)
  has_succeeded =
    expect_survives(() => { Fs.failing_changes = [change] }, () => { Fs.failing_changes = [] })
  if change == 0 or change == last_change { expect has_succeeded == (change > 0) }
}

test "nor does a power cut" {
  set_time_limit(120s)
  (change, loss) = (each(0..=last_change), each(0..3))
  has_succeeded =
    expect_survives(() => { Disk.power_loss_after = change }, () => Disk.restart(loss))
  if change == 0 or change == last_change { expect has_succeeded == (change > 0) }
}

// This is more than the calls that a run on the samples makes, as the test checks.
const last_call = 600

test "whichever call the disk fails, the run is right, or reports that error and its file" {
  set_time_limit(120s)
  jobs.save_exports(gateway_sample, settlement_sample)
  _ = reconcile(job())
  expected = saved_files()
  io.remove("out/exact.csv")

  call = each(0..=last_call)
  Fs.failing_calls = [call]
  _ = reconcile(job()) catch failure {
    expect failure is io.Error(error)
      and error.reason == :other
      and error.path.cut('/').0 is "g" | "s" | "out"
    expect call < last_call
    return
  }

  expect call < last_call or not Fs.failing_calls.is_empty()
  Fs.failing_calls = []  // The run may have ended before the fault.
  expect saved_files() == expected
}

// Runs a job that's over its limit on another's results, after `arrange_fault`. Whatever has
// happened, the folder has to hold the old run whole, or some of it without totals.csv, or just the
// new rejected.csv. Returns whether the job reported its rejected lines, which needs the last.
fn expect_stop_survives(arrange_fault: fn(), end_fault: fn()) -> Bool {
  _ = run(crowd(1), 3, tiny)
  before = saved_files()
  io.save("g", gateway_sample)
  row = `gateway,7,bad_time,"pay_006,""Birch, Ltd"",EUR,12.50,yesterday"`
  var after = jobs.Files()
  after["rejected.csv"] = concat(["file,line,reason,text\n{row}\n"])

  arrange_fault()
  var has_stopped = false
  _ = reconcile(job(max_rejected: 0)) catch failure { has_stopped = failure is TooManyRejected(_) }

  end_fault()
  left = saved_files()
  is_part_of_before =
    not left.has("totals.csv") and left.all((name, bytes) => before.get(name) == bytes)
  expect left == after or (not has_stopped and (left == before or is_part_of_before))

  expect reconcile(job(max_rejected: 0)) fails TooManyRejected { .. }
  expect saved_files() == after

  // As in any run, a fault can prevent or undo the removal of a scratch file's name.
  expect io.list_names("out").filter(name => not name.starts_with("tmp-")) == names_after_stop()
  has_stopped
}

// This is more than the changes that a run makes before it stops, as the tests check.
const last_change_of_stop = 150

test "a run that stops on a failing disk never mixes its rejected.csv with older results" {
  set_time_limit(120s)
  change = each(0..=last_change_of_stop)
  has_stopped =
    expect_stop_survives(() => { Fs.failing_changes = [change] }, () => { Fs.failing_changes = [] })
  if change == 0 or change == last_change_of_stop { expect has_stopped == (change > 0) }
}

test "nor does one that's hit by a power cut" {
  set_time_limit(120s)
  (change, loss) = (each(0..=last_change_of_stop), each(0..3))
  has_stopped =
    expect_stop_survives(() => { Disk.power_loss_after = change }, () => Disk.restart(loss))
  if change == 0 or change == last_change_of_stop { expect has_stopped == (change > 0) }
}
