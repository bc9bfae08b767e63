// Compares whole runs with a slow model, which follows README.md's words and shares no code with
// the program.
import csv
import io
import random
import system { FakeDisk }
import ./jobs {
  fee_for, gateway_sample, job, names_after_stop, saved_files, settlement_sample, tiny,
}

with Fs, Disk, FileInfo, FileControl = FakeDisk.new()

// With so few values, payments often collide and tie.
type Few = Int where 0 <= it <= 2
type Minute = Int where 0 <= it <= 20
data Line { is_gateway: Bool, reference: Few, kind: Int where 0 <= it <= 5, minute: Minute }

fn Line.side(self) -> Str {
  if @is_gateway { "gateway" } else { "settlement" }
}

fn Line.reference_text(self) -> Text { "r".repeat(@reference) }

// Each later kind differs from the first in one way.
fn Line.merchant(self) -> Str {
  if @kind == 1 { "mm" } else { "m" }
}

fn Line.currency(self) -> Str {
  if @kind == 2 { "EUR" } else { "USD" }
}

fn Line.dollars(self) -> Int { [7, 7, 7, -7, 6, 1][@kind] }

fn Line.time(self) -> Text { "2027-01-05T12:{@minute.zero_pad(2)}:00Z" }

fn Line.text(self) -> Text {
  "{@reference_text()},{@merchant()},{@currency()},{@dollars()},{@time()}\n"
}

fn line_number(lines: [Line], index: Int) -> Int {
  2 + lines[..index].count(line => line.is_gateway == lines[index].is_gateway)
}

// An outcome, and the indexes of the lines that share it, in order. `difference` is the one that
// their rows give.
data Group { outcome: Text, members: List<Int>, difference: Int? = none }

// Removes from `left` and returns each set of two or more that `is_linked` connects.
fn take_connected(edit left: List<Int>, is_linked: fn(Int, Int) -> Bool) -> List<List<Int>> {
  var sets = List<List<Int>>()
  for start in copy left {
    var members: List<Int> = [start]
    while left.first_where(a => not members.has(a) and members.any(b => is_linked(a, b)))
        is some(more) {
      members.push(more)
    }

    if members.size > 1 {
      left.retain(index => not members.has(index))
      sets.push(members.sorted())
    }
  }

  sets
}

fn are_alike(a: Line, b: Line) -> Bool { a.is_gateway != b.is_gateway and a.kind == b.kind }
fn minutes_apart(a: Line, b: Line) -> Int { (a.minute - b.minute).abs() }

fn single_closest(lines: [Line], left: [Int], of: Int, window: Int) -> Int? {
  partners = left.filter(other => {
    are_alike(lines[of], lines[other]) and minutes_apart(lines[of], lines[other]) <= window
  })

  best = try partners.map(other => minutes_apart(lines[of], lines[other])).min()
  [only] = partners.filter(other => minutes_apart(lines[of], lines[other]) == best) else return none
  only
}

fn share_a_trail(a: Line, b: Line) -> Bool {
  a.is_gateway != b.is_gateway
    and a.reference > 0
    and (a.reference, a.merchant(), a.currency()) == (b.reference, b.merchant(), b.currency())
}

fn allowed_on(line: Line, fee: Fee) -> i128 {
  var cents = 0
  while cents * 1_000_000 < line.dollars().abs() * 100 * fee.millionths { cents += 1 }
  i128(cents) + fee.fixed_cents
}

fn trail_of(lines: [Line], members: [Int], fee: Fee) -> Group {
  gateway = members.map(index => lines[index]).filter(line => line.is_gateway)
  settlement = members.map(index => lines[index]).filter(line => not line.is_gateway)
  difference = 100 * (gateway.sum(line => line.dollars()) - settlement.sum(line => line.dollars()))
  if 0 <= difference <= gateway.sum(line => allowed_on(line, fee)) {
    Group { outcome: "explained", members, difference }
  } else if members.size == 2 {
    Group { outcome: "differing", members, difference }
  } else {
    Group { outcome: "amounts_differ", members }
  }
}

fn model(lines: [Line], window: Int, fee: Fee) -> List<Group> {
  var left = List.filled_by(lines.size, index => index), groups = List<Group>()
  for members in take_connected(edit left, (a, b) => {
    are_alike(lines[a], lines[b])
      and lines[a].reference == lines[b].reference
      and lines[a].reference > 0
  }) {
    groups.push(Group {
      outcome: if members.size == 2 { "exact" } else { "same_reference" },
      members,
    })
  }

  for members in take_connected(edit left, (a, b) => share_a_trail(lines[a], lines[b])) {
    groups.push(trail_of(lines, members, fee))
  }

  closest = List.filled_by(lines.size, index => if left.has(index) {
    single_closest(lines, left, index, window)
  } else {
    none
  })

  for members in take_connected(edit left, (a, b) => closest[a] == b and closest[b] == a) {
    groups.push(Group { outcome: "probable", members })
  }

  for members in take_connected(edit left, (a, b) => {
    are_alike(lines[a], lines[b]) and minutes_apart(lines[a], lines[b]) <= window
  }) {
    groups.push(Group {
      outcome: if members.size == 2 { "probable" } else { "close_in_time" },
      members,
    })
  }

  for index in left { groups.push(Group { outcome: "missing", members: [index] }) }
  groups.sorted_by(group => group.members[0])
}

fn model_totals(lines: [Line], groups: [Group]) -> Text {
  var text = "currency,file,result,lines,cents\n"
  for currency in ["EUR", "USD"] {
    if not lines.any(line => line.currency() == currency) { continue }
    for side in ["gateway", "settlement"] {
      for result in [
        "input", "exact", "explained", "differing", "probable", "ambiguous", "missing", "rejected",
      ] {
        counted = groups
          .filter(group => {
            is_ambiguous = group.outcome is "same_reference" | "amounts_differ" | "close_in_time"
            result == "input" or result == group.outcome or (result == "ambiguous" and is_ambiguous)
          })
          .flat_map(group => group.members.map(index => lines[index]))
          .filter(line => line.currency() == currency and line.side() == side)
        text.add(
          "{currency},{side},{result},{counted.size},{counted.sum(line => line.dollars() * 100)}\n"
        )
      }
    }
  }

  text
}

// Finds the line that a row names in the columns that begin with `prefix`, and checks its cells.
fn line_in_row(lines: [Line], row: csv.Reader, side: Str, prefix: Str) -> Int {
  [index] = List.filled_by(lines.size, i => i).filter(i => {
    lines[i].side() == side and row.get("{prefix}line") == "{line_number(lines, i)}"
  }) else panic("no such line")

  line = lines[index]
  expect row.get("merchant") == line.merchant() and row.get("currency") == line.currency()
  expect (row.get("{prefix}cents") else row.get("cents")) == "{line.dollars() * 100}"
  expect row.get("{prefix}time") == line.time()
  expect (row.get("{prefix}reference") else row.get("reference")) == line.reference_text()
  if row.get("{prefix}reference_in_other_file") is some(flag) {
    is_there = line.reference > 0
      and lines.any(other => other.side() != side and other.reference == line.reference)
    expect flag == if is_there { "yes" } else { "no" }
  }

  index
}

fn groups_in_files(lines: [Line]) -> List<Group> {
  var groups = Map<Text, Group>()
  for name in ["exact", "explained", "differing", "probable", "ambiguous", "missing"] {
    text = io.read_text("out/{name}.csv")
    var row = csv.named_reader(text, ',')
    while row.next() {
      id = if name == "explained" {
        ["reference", "merchant", "currency"].filter_map(column => row.get(column)).join(",")
      } else {
        "{name} {row.get("group") else "{row.line}"}"
      }

      (outcome, difference) = (row.get("reason") else name, row.get("difference_cents")?.to_int())
      edit group = groups.get_or_insert(id, Group { outcome, members: [], difference })
      expect group.outcome == outcome and group.difference == difference
      if row.get("file") is some(side) {
        group.members.push(line_in_row(lines, row, side, ""))
      } else {
        group.members.push(line_in_row(lines, row, "gateway", "gateway_"))
        group.members.push(line_in_row(lines, row, "settlement", "settlement_"))
      }

      group.members.sort()
    }
  }

  groups.values().sorted_by(group => group.members[0])
}

fn run(lines: [Line], window: Int, limits: Budget, fee: Fee = Fee {}) -> List<Group> {
  jobs.save_exports(
    jobs.header + lines.filter(line => line.is_gateway).map(line => line.text()).join(""),
    jobs.header + lines.filter(line => not line.is_gateway).map(line => line.text()).join(""),
  )

  _ = reconcile(job(limits, 1m * window, fee))
  groups_in_files(lines)
}

fn expect_matches_model(lines: [Line], window: Int, limits: Budget, fee: Fee = Fee {}) {
  expected = model(lines, window, fee)
  expect run(lines, window, limits, fee) == expected
  expect io.read_text("out/totals.csv") == model_totals(lines, expected)
}

test "a run matches the model" (lines: List<Line>, window: Minute, is_tiny: Bool, fee: Fee) {
  expect_matches_model(lines, window, if is_tiny { tiny } else { Budget.of(budget.min_bytes) }, fee)
}

// Generated lists are short and varied, so this crowds leftovers of one kind together.
fn crowd(seed: Int) -> List<Line> {
  var rng = random.new(u64(seed))
  List.filled_by(4 + rng.below(20), _ => Line {
    is_gateway: rng.below(2) == 0,
    reference: if rng.below(4) == 0 { rng.below(3) } else { 0 },
    kind: if rng.below(6) == 0 { rng.below(4) } else { 0 },
    minute: rng.below(21),
  })
}

test "crowded leftovers match the model" {
  seed = each(0..100)
  expect_matches_model(crowd(seed), seed % 7, tiny)
}

// This crowds amounts under a few references instead, among strangers that have the same amounts.
fn tangle(seed: Int) -> List<Line> {
  var rng = random.new(u64(seed))
  List.filled_by(4 + rng.below(20), _ => {
    is_gateway = rng.below(2) == 0
    usual_kind = if is_gateway { 0 } else { 4 + rng.below(2) }
    Line {
      is_gateway,
      reference: rng.below(3),
      kind: if rng.below(3) == 0 { rng.below(6) } else { usual_kind },
      minute: rng.below(21),
    }
  })
}

test "tangled trails match the model" {
  seed = each(0..100)
  expect_matches_model(tangle(seed), seed % 5, tiny, fee_for(seed))
}

test "those have every outcome" {
  groups = List.filled_by(100, seed => model(tangle(seed), seed % 5, fee_for(seed)))
  expect Set.of(groups.flat_map(found => found.map(group => group.outcome))).size == 8
}

// These look only at the files, and not at the model's rules.
test "no leftover is parted from the other file's with its reference, merchant and currency" {
  seed = each(100..150)
  lines = tangle(seed)
  groups = run(lines, 20, tiny, fee_for(seed))
    .filter(group => group.outcome != "exact" and group.outcome != "same_reference")
  for ours in groups {
    for theirs in groups.filter(group => group != ours) {
      expect not ours.members.any(a => theirs.members.any(b => share_a_trail(lines[a], lines[b])))
    }
  }
}

test "a fee only changes which trails are explained" {
  lines = tangle(each(150..200))
  without = run(lines, 3, tiny)
  generous = run(lines, 3, tiny, Fee { millionths: 1_000_000, fixed_cents: Int.max_value() })
  expect without.map(group => group.members) == generous.map(group => group.members)
  for index, group in without {
    expect generous[index] == group
      or (group.outcome is "differing" | "amounts_differ"
        and generous[index].outcome == "explained")
  }
}

test "no line is lost or doubled, and no missing payment has a partner that's still free" {
  seed = each(100..200)
  (lines, window) = (crowd(seed), seed % 7)
  groups = run(lines, window, tiny)
  expect groups.flat_map(group => group.members).sorted() == List.filled_by(lines.size, i => i)

  free = groups
    .filter(group => group.outcome == "missing" or group.outcome == "close_in_time")
    .flat_map(group => group.members)
  for group in groups.filter(group => group.outcome == "missing") {
    line = lines[group.members[0]]
    expect not free.any(
      other => are_alike(line, lines[other]) and minutes_apart(line, lines[other]) <= window
    )
  }
}

test "neither the window nor the order of the lines changes an exact match" (lines: List<Line>) {
  exact =
    run(lines, 0, tiny).filter(group => group.outcome == "exact").flat_map(group => group.members)
  reversed = run(lines.reversed(), 20, tiny)
    .filter(group => group.outcome == "exact")
    .flat_map(group => group.members)
  expect exact.sorted() == reversed.map(index => lines.size - 1 - index).sorted()
}

test "a file that's missing or has a wrong header creates nothing" {
  io.save("right", gateway_sample)
  io.save("wrong", "reference,merchant\n")
  var paths: List<Path> = ["right", "./{each("wrong", "absent")}"]
  if each(false, true) { paths.reverse() }
  expect reconcile(Job { ..job(), gateway: paths[0], settlement: paths[1] }) fails _
  expect not io.exists("out")
}

// Runs one job over another's results, after `arrange_fault`. Then, whatever has happened, a folder
// with totals.csv has to hold one whole run, and running the job again has to finish it.
fn expect_survives(arrange_fault: fn(), end_fault: fn()) -> Bool {
  _ = run(crowd(1), 3, tiny)
  before = saved_files()

  // The job has a trail that's long enough to go to disk.
  parts = List.filled(6, Line { is_gateway: true, reference: 2, kind: 5, minute: 0 })
  _ = run(crowd(2) + parts, 3, tiny)
  after = saved_files()
  for name, bytes in before { io.save("out/{name}", bytes) }

  arrange_fault()
  has_succeeded = reconcile(job()).is_balanced() catch _ { false }
  end_fault()
  left = saved_files()
  expect left == after or (not has_succeeded and (left == before or not left.has("totals.csv")))

  _ = reconcile(job())
  expect saved_files() == after
  has_succeeded
}

// This is more than the changes that the run makes, as the tests check.
const last_change = 200

test "a disk that fails at any point never leaves results that look whole and aren't" {
  set_time_limit(120s)
  change = each(0..=last_change)
  has_succeeded =
    expect_survives(() => { Fs.failing_changes = [change] }, () => { Fs.failing_changes = [] })
  if change == 0 or change == last_change { expect has_succeeded == (change > 0) }
}

test "nor does a power cut" {
  set_time_limit(120s)
  (change, loss) = (each(0..=last_change), each(0..3))
  has_succeeded =
    expect_survives(() => { Disk.power_loss_after = change }, () => Disk.restart(loss))
  if change == 0 or change == last_change { expect has_succeeded == (change > 0) }
}

// This is more than the calls that a run on the samples makes, as the test checks.
const last_call = 600

test "whichever call the disk fails, the run is right, or reports that error and its file" {
  set_time_limit(120s)
  jobs.save_exports(gateway_sample, settlement_sample)
  _ = reconcile(job())
  expected = saved_files()
  io.remove("out/exact.csv")

  call = each(0..=last_call)
  Fs.failing_calls = [call]
  _ = reconcile(job()) catch failure {
    expect failure is io.Error(error)
      and error.reason == :other
      and error.path.cut('/').0 is "g" | "s" | "out"
    expect call < last_call
    return
  }

  expect call < last_call or not Fs.failing_calls.is_empty()
  Fs.failing_calls = []  // The run may have ended before the fault.
  expect saved_files() == expected
}

// Runs a job that's over its limit on another's results, after `arrange_fault`. Whatever has
// happened, the folder has to hold the old run whole, or some of it without totals.csv, or just the
// new rejected.csv. Returns whether the job reported its rejected lines, which needs the last.
fn expect_stop_survives(arrange_fault: fn(), end_fault: fn()) -> Bool {
  _ = run(crowd(1), 3, tiny)
  before = saved_files()
  io.save("g", gateway_sample)
  row = `gateway,7,bad_time,"pay_006,""Birch, Ltd"",EUR,12.50,yesterday"`
  var after = jobs.Files()
  after["rejected.csv"] = concat(["file,line,reason,text\n{row}\n"])

  arrange_fault()
  var has_stopped = false
  _ = reconcile(job(max_rejected: 0)) catch failure { has_stopped = failure is TooManyRejected(_) }

  end_fault()
  left = saved_files()
  is_part_of_before =
    not left.has("totals.csv") and left.all((name, bytes) => before.get(name) == bytes)
  expect left == after or (not has_stopped and (left == before or is_part_of_before))

  expect reconcile(job(max_rejected: 0)) fails TooManyRejected { .. }
  expect saved_files() == after

  // As in any run, a fault can prevent or undo the removal of a scratch file's name.
  expect io.list_names("out").filter(name => not name.starts_with("tmp-")) == names_after_stop()
  has_stopped
}

// This is more than the changes that a run makes before it stops, as the tests check.
const last_change_of_stop = 150

test "a run that stops on a failing disk never mixes its rejected.csv with older results" {
  set_time_limit(120s)
  change = each(0..=last_change_of_stop)
  has_stopped =
    expect_stop_survives(() => { Fs.failing_changes = [change] }, () => { Fs.failing_changes = [] })
  if change == 0 or change == last_change_of_stop { expect has_stopped == (change > 0) }
}

test "nor does one that's hit by a power cut" {
  set_time_limit(120s)
  (change, loss) = (each(0..=last_change_of_stop), each(0..3))
  has_stopped =
    expect_stop_survives(() => { Disk.power_loss_after = change }, () => Disk.restart(loss))
  if change == 0 or change == last_change_of_stop { expect has_stopped == (change > 0) }
}
