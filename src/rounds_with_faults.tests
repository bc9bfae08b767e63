// Tries whole runs with a fault at each thing that they do to the disk.
import io
import system { FakeDisk }
import ./faults { Fault }
import ./jobs { Files, gateway_sample, job, names_after_stop, saved_files, settlement_sample, tiny }
import ./model { Line }
import ./model_runs { crowd, run }
import ./results { TooManyRejected }
import ./rounds { Job, reconcile }

with Fs, Disk, FileInfo, FileControl = FakeDisk.new()

type Ending = finished | stopped | failed

fn ending_of(tried: Job) -> Ending {
  sums = reconcile(tried) catch failure {
    return if failure is TooManyRejected(_) { :stopped } else { :failed }
  }

  expect sums.is_balanced()
  :finished
}

// Runs a job over an earlier run's results, with each fault at each change up to `last_change`,
// which has to be more than it makes. Without a fault, it would have this ending and leave `after`.
//
// It may only end that way if it does leave `after`. Otherwise the folder has to hold one whole
// run, or lack totals.csv. Running the job again then has to put it right. Returns what the fault
// left.
fn expect_survives(tried: Job, ending: Ending, after: Files, last_change: Size) -> Files {
  before = saved_files()
  fault: Fault = each(:failed_change, :power_cut(0), :power_cut(1), :power_cut(2))
  change = each(0..=last_change)
  fault.arrange(change)
  has_ended = ending_of(tried) == ending
  fault.recover()
  if change == 0 or change == last_change { expect has_ended == (change > 0) }

  left = saved_files()
  expect left == after or (not has_ended and (left == before or not left.has("totals.csv")))
  expect ending_of(tried) == ending and saved_files() == after
  left
}

test "a failing disk or a power cut never leaves results that look whole and aren't" {
  set_time_limit(120s)
  _ = run(crowd(1), 3, tiny)
  before = saved_files()

  // The job has a trail that's long enough to go to disk.
  parts = List.filled(6, Line { is_gateway: true, reference: 2, kind: 5, minute: 0 })
  _ = run(crowd(2) + parts, 3, tiny)
  after = saved_files()
  for name, bytes in before { io.save("out/{name}", bytes) }

  _ = expect_survives(job(), :finished, after, last_change: 200)
}

test "a failing disk or a power cut never mixes a stopped run's rejected.csv with older results" {
  set_time_limit(120s)
  _ = run(crowd(1), 3, tiny)
  before = saved_files()

  io.save("g", gateway_sample)
  row = `gateway,7,bad_time,"pay_006,""Birch, Ltd"",EUR,12.50,yesterday"`
  var after = Files()
  after["rejected.csv"] = concat(["file,line,reason,text\n{row}\n"])

  left = expect_survives(job(max_rejected: 0), :stopped, after, last_change: 150)
  expect left == after or left.all((name, bytes) => before.get(name) == bytes)

  // As in any run, a fault can prevent or undo the removal of a scratch file's name.
  expect io.list_names("out").filter(name => not name.starts_with("tmp-")) == names_after_stop()
}

// This is more than the calls that a run on the samples makes, as the test checks.
const last_call = 600

test "whichever call the disk fails, the run is right, or reports that error and its file" {
  set_time_limit(120s)
  jobs.save_exports(gateway_sample, settlement_sample)
  _ = reconcile(job())
  expected = saved_files()
  io.remove("out/exact.csv")

  call = each(0..=last_call)
  Fs.failing_calls = [call]
  _ = reconcile(job()) catch failure {
    expect failure is io.Error(error)
      and error.reason == :other
      and error.path.cut('/').0 is "g" | "s" | "out"
    expect call < last_call
    return
  }

  expect call < last_call or not Fs.failing_calls.is_empty()
  Fs.failing_calls = []  // The run may have ended before the fault.
  expect saved_files() == expected
}
