// Runs the program on the slow model's lines, and reads its results back in the model's terms.
import csv
import io
import random
import ./budget { Budget }
import ./fees { Fee }
import ./jobs { job }
import ./model { Group, Line }
import ./rounds { reconcile }

// Generated lists are short and varied, so this crowds leftovers of one kind together.
pub fn crowd(seed: Int) -> List<Line> {
  var rng = random.new(u64(seed))
  List.filled_by(4 + rng.below(20), _ => Line {
    is_gateway: rng.below(2) == 0,
    reference: if rng.below(4) == 0 { rng.below(3) } else { 0 },
    kind: if rng.below(6) == 0 { rng.below(4) } else { 0 },
    minute: rng.below(21),
  })
}

// This crowds amounts under a few references instead, among strangers that have the same amounts.
pub fn tangle(seed: Int) -> List<Line> {
  var rng = random.new(u64(seed))
  List.filled_by(4 + rng.below(20), _ => {
    is_gateway = rng.below(2) == 0
    usual_kind = if is_gateway { 0 } else { 4 + rng.below(2) }
    Line {
      is_gateway,
      reference: rng.below(3),
      kind: if rng.below(3) == 0 { rng.below(6) } else { usual_kind },
      minute: rng.below(21),
    }
  })
}

fn line_number(lines: [Line], index: Int) -> Int {
  2 + lines[..index].count(line => line.is_gateway == lines[index].is_gateway)
}

// Finds the line that a row names in the columns that begin with `prefix`, and checks its cells.
fn line_in_row(lines: [Line], row: csv.Reader, side: Str, prefix: Str) -> Int {
  [index] = List.filled_by(lines.size, i => i).filter(i => {
    lines[i].side() == side and row.get("{prefix}line") == "{line_number(lines, i)}"
  }) else panic("no such line")

  line = lines[index]
  expect row.get("merchant") == line.merchant() and row.get("currency") == line.currency()
  expect (row.get("{prefix}cents") else row.get("cents")) == "{line.dollars() * 100}"
  expect row.get("{prefix}time") == line.time()
  expect (row.get("{prefix}reference") else row.get("reference")) == line.reference_text()
  if row.get("{prefix}reference_in_other_file") is some(flag) {
    is_there = line.reference > 0
      and lines.any(other => other.side() != side and other.reference == line.reference)
    expect flag == if is_there { "yes" } else { "no" }
  }

  index
}

fn groups_in_files(lines: [Line]) -> List<Group> {
  var groups = Map<Text, Group>()
  for name in ["exact", "explained", "differing", "probable", "ambiguous", "missing"] {
    text = io.read_text("out/{name}.csv")
    var row = csv.named_reader(text, ',')
    while row.next() {
      id = if name == "explained" {
        ["reference", "merchant", "currency"].filter_map(column => row.get(column)).join(",")
      } else {
        "{name} {row.get("group") else "{row.line}"}"
      }

      (outcome, difference) = (row.get("reason") else name, row.get("difference_cents")?.to_int())
      edit group = groups.get_or_insert(id, Group { outcome, members: [], difference })
      expect group.outcome == outcome and group.difference == difference
      if row.get("file") is some(side) {
        group.members.push(line_in_row(lines, row, side, ""))
      } else {
        group.members.push(line_in_row(lines, row, "gateway", "gateway_"))
        group.members.push(line_in_row(lines, row, "settlement", "settlement_"))
      }

      group.members.sort()
    }
  }

  groups.values().sorted_by(group => group.members[0])
}

// Runs the program on the lines, and returns the groups that its files give.
pub fn run(lines: [Line], window: Int, limits: Budget, fee: Fee = Fee {}) -> List<Group> {
  jobs.save_exports(
    jobs.header + lines.filter(line => line.is_gateway).map(line => line.text()).join(""),
    jobs.header + lines.filter(line => not line.is_gateway).map(line => line.text()).join(""),
  )

  _ = reconcile(job(limits, 1m * window, fee))
  groups_in_files(lines)
}
