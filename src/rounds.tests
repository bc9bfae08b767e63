// Compares whole runs with the slow model.
import io
import system { FakeDisk }
import ./jobs { fee_for, gateway_sample, job, tiny }
import ./model { Line, Minute, are_alike, minutes_apart, share_a_trail }
import ./model_runs { crowd, run, tangle }

with Fs, Disk, FileInfo, FileControl = FakeDisk.new()

fn expect_matches_model(lines: [Line], window: Int, limits: Budget, fee: Fee = Fee {}) {
  expected = model.groups(lines, window, fee)
  expect run(lines, window, limits, fee) == expected
  expect io.read_text("out/totals.csv") == model.totals(lines, expected)
}

test "a run matches the model" (lines: List<Line>, window: Minute, is_tiny: Bool, fee: Fee) {
  expect_matches_model(lines, window, if is_tiny { tiny } else { Budget.of(budget.min_bytes) }, fee)
}

test "crowded leftovers match the model" {
  seed = each(0..100)
  expect_matches_model(crowd(seed), seed % 7, tiny)
}

test "tangled trails match the model" {
  seed = each(0..100)
  expect_matches_model(tangle(seed), seed % 5, tiny, fee_for(seed))
}

test "the tangled trails have every outcome" {
  groups = List.filled_by(100, seed => model.groups(tangle(seed), seed % 5, fee_for(seed)))
  expect Set.of(groups.flat_map(found => found.map(group => group.outcome))).size == 8
}

// The tests from here on look only at the files, and not at the model's rules.
test "no leftover is parted from the other file's with its reference, merchant and currency" {
  seed = each(100..150)
  lines = tangle(seed)
  groups = run(lines, 20, tiny, fee_for(seed))
    .filter(group => group.outcome != "exact" and group.outcome != "same_reference")
  for ours in groups {
    for theirs in groups.filter(group => group != ours) {
      expect not ours.members.any(a => theirs.members.any(b => share_a_trail(lines[a], lines[b])))
    }
  }
}

test "a fee only changes which trails are explained" {
  lines = tangle(each(150..200))
  without = run(lines, 3, tiny)
  generous = run(lines, 3, tiny, Fee { millionths: 1_000_000, fixed_cents: Int.max_value() })
  expect without.map(group => group.members) == generous.map(group => group.members)
  for index, group in without {
    expect generous[index] == group
      or (group.outcome is "differing" | "amounts_differ"
        and generous[index].outcome == "explained")
  }
}

test "no line is lost or doubled, and no missing payment has a partner that's still free" {
  seed = each(100..200)
  (lines, window) = (crowd(seed), seed % 7)
  groups = run(lines, window, tiny)
  expect groups.flat_map(group => group.members).sorted() == List.filled_by(lines.size, i => i)

  free = groups
    .filter(group => group.outcome == "missing" or group.outcome == "close_in_time")
    .flat_map(group => group.members)
  for group in groups.filter(group => group.outcome == "missing") {
    line = lines[group.members[0]]
    expect not free.any(
      other => are_alike(line, lines[other]) and minutes_apart(line, lines[other]) <= window
    )
  }
}

test "neither the window nor the order of the lines changes an exact match" (lines: List<Line>) {
  exact =
    run(lines, 0, tiny).filter(group => group.outcome == "exact").flat_map(group => group.members)
  reversed = run(lines.reversed(), 20, tiny)
    .filter(group => group.outcome == "exact")
    .flat_map(group => group.members)
  expect exact.sorted() == reversed.map(index => lines.size - 1 - index).sorted()
}

test "a file that's missing or has a wrong header creates nothing" {
  io.save("right", gateway_sample)
  io.save("wrong", "reference,merchant\n")
  var paths: List<Path> = ["right", "./{each("wrong", "absent")}"]
  if each(false, true) { paths.reverse() }
  expect reconcile(Job { ..job(), gateway: paths[0], settlement: paths[1] }) fails _
  expect not io.exists("out")
}
