// The plain version of a whole run, which the tuned one has to agree with byte for byte. It keeps
// everything in memory, and shares only the general line reader and the pairing rules.
import ./fees { Fee }
import ./lines { Layout, Rejection }
import ./pairing { Spot, Step, View }
import ./payment { Micros, Money, Side }
import ./rows
import ./totals { Outcome }

data Line {
  number: Int,
  reference: List<u8>,
  merchant: List<u8>,
  money: Money,
  time: Micros,
  time_text: List<u8>,
  key: List<u8> = [],
}

type Sweep = same_reference | closest_in_time | only_one_left

type Run {
  files: List<List<u8>>,
  tallies: Map<(Text, Text, Text), (Int, i128)> = Map(),
  references: Set<(Text, List<u8>)> = Set(),
  groups: Int = 0,
}

fn cell(text: [u8]) -> List<u8> {
  if text.has(',') or text.has('"') or text.has('\r') { concat(["\"", text, "\""]) } else { text }
}

fn letters(money: Money) -> Text { money.currency.le_bytes()[..3].utf8_lossy() }

fn Run.count(edit self, side: Side, heading: Str, money: Money?) {
  currency = money.map(each => letters(each)) else ""
  edit tally = @tallies.get_or_insert((currency, "{side}", "{heading}"), (0, 0))
  tally = (tally.0 + 1, tally.1 + i128(money?.cents else 0))
}

fn Run.add_row(edit self, outcome: Outcome, row: [u8]) {
  @files[Int(outcome)] += concat([row, "\n"])
}

fn reference_in(text: [u8], layout: Layout) -> List<u8> {
  var at = 0
  for column in layout.columns {
    (found, end) = lines.cell_at(text, at) else break
    if column == :reference { return found }
    at = end + 1
  }

  panic("the line has a cell for each column")
}

fn Run.read(edit self, side: Side, export: [u8]) -> List<Line> {
  texts = (export.strip_suffix("\n") else export).split('\n').list()
  layout = Layout.of(texts[0].strip_suffix("\r") else texts[0])
  var found = List<Line>()
  for index in 1..texts.size {
    text = texts[index].strip_suffix("\r") else texts[index]
    read = layout.read(text, index + 1) catch Rejection(rejection) {
      @count(side, "input", rejection.money)
      @count(side, "rejected", rejection.money)
      quoted = cell(text.replace("\"", "\"\""))
      @add_row(:rejected, concat(["{side},{index + 1},{rejection.reason},", quoted]))
      if rejection.reason is not :blank_line | :bad_quotes | :wrong_cell_count {
        _ = @references.add(("{side}", reference_in(text, layout)))
      }

      continue
    }

    @count(side, "input", read.money)
    _ = @references.add(("{side}", copy read.reference))
    found.push(Line {
      number: index + 1,
      reference: read.reference,
      merchant: read.merchant,
      money: read.money,
      time: read.time,
      time_text: read.time_text,
    })
  }

  found
}

fn in_order(file: [Line], sweep: Sweep) -> List<Line> {
  keyed = file.map(line => {
    reference = if sweep == :same_reference { line.reference[..] } else { line.reference[..0] }
    cents = (u64.wrap(line.money.cents) ^ (1 << 63)).be_bytes()
    Line { ..line, key: concat([reference, "\0", line.merchant, "\0", letters(line.money), cents]) }
  })

  keyed.sorted_by(line => (line.key, line.time, line.number))
}

fn spot(file: [Line], at: Int) -> Spot? {
  line = try file.get(at)
  Spot { key: line.key, time: line.time }
}

fn view(file: [Line], at: Int) -> View {
  View { previous: spot(file, at - 1), head: spot(file, at), next: spot(file, at + 1) }
}

fn step(sweep: Sweep, gateway: [Line], g: Int, settlement: [Line], s: Int, window: Int) -> Step {
  match sweep {
    :same_reference => {
      if g < gateway.size and gateway[g].reference.is_empty() { return :alone(:gateway) }
      if s < settlement.size and settlement[s].reference.is_empty() { return :alone(:settlement) }
      pairing.by_only_partner(view(gateway, g), view(settlement, s), Int.max_value())
    }
    :closest_in_time => pairing.by_closest_partner(view(gateway, g), view(settlement, s), window)
    :only_one_left => pairing.by_only_partner(view(gateway, g), view(settlement, s), window)
  }
}

fn Line.money_cells(self) -> List<u8> {
  concat([cell(@merchant), ",", letters(@money), ",{@money.cents}"])
}

fn Line.place_cells(self) -> List<u8> { concat([",{@number},", @time_text]) }

fn Run.details(self, side: Side, line: Line) -> List<u8> {
  other: Text = if side == :gateway { "settlement" } else { "gateway" }
  is_there = not line.reference.is_empty() and @references.has((other, line.reference))
  concat([line.place_cells(), ",", cell(line.reference), if is_there { ",yes" } else { ",no" }])
}

fn Run.add_pair(edit self, outcome: Outcome, ours: Line, theirs: Line) {
  @count(:gateway, outcome.name, ours.money)
  @count(:settlement, outcome.name, theirs.money)
  @add_row(
    outcome,
    if outcome == :exact {
      concat([
        cell(ours.reference),
        ",",
        ours.money_cells(),
        ours.place_cells(),
        theirs.place_cells(),
      ])
    } else {
      concat([ours.money_cells(), @details(:gateway, ours), @details(:settlement, theirs)])
    },
  )
}

fn Run.add_unpaired(edit self, outcome: Outcome, start: Str, side: Side, line: Line) {
  @count(side, outcome.name, line.money)
  @add_row(outcome, concat(["{start}{side},", line.money_cells(), @details(side, line)]))
}

// Returns each file's leftovers.
fn Run.walk(edit self, sweep: Sweep, files: [List<Line>], window: Int) -> List<List<Line>> {
  (gateway, settlement) = (in_order(files[0], sweep), in_order(files[1], sweep))
  var left: List<List<Line>> = [[], []], g = 0, s = 0
  while g < gateway.size or s < settlement.size {
    taken = step(sweep, gateway, g, settlement, s, window)
    :alone(side) | :opens_group(side) | :joins_group(side) = taken else {
      @add_pair(
        if sweep == :same_reference { :exact } else { :probable },
        gateway[g],
        settlement[s],
      )
      (g, s) = (g + 1, s + 1)
      continue
    }

    line = if side == :gateway { gateway[g] } else { settlement[s] }
    if side == :gateway { g += 1 } else { s += 1 }
    if taken is :opens_group(_) { @groups += 1 }
    if taken is not :alone(_) {
      reason = if sweep == :same_reference { "same_reference" } else { "close_in_time" }
      @add_unpaired(:ambiguous, "{@groups},{reason},", side, line)
    } else if sweep == :only_one_left {
      @add_unpaired(:missing, "", side, line)
    } else {
      left[Int(side)].push(line)
    }
  }

  left
}

fn Line.names(self) -> List<u8> { concat([@reference, "\0", @merchant, "\0", letters(@money)]) }

fn Line.part_cells(self) -> List<u8> { concat([@place_cells(), ",{@money.cents}"]) }

fn allowed_on(line: Line, fee: Fee) -> i128 {
  share = i128(line.money.cents).abs() * fee.millionths
  share / 1_000_000 + Int(share % 1_000_000 != 0) + fee.fixed_cents
}

fn Run.add_trail(edit self, gateway: [Line], settlement: [Line], fee: Fee) {
  difference =
    gateway.sum(line => i128(line.money.cents)) - settlement.sum(line => i128(line.money.cents))
  is_explained = 0 <= difference <= gateway.sum(line => allowed_on(line, fee))
  first = gateway[0]
  start = concat([
    cell(first.reference),
    ",",
    cell(first.merchant),
    ",{letters(first.money)},{difference}",
  ])

  if not is_explained and gateway.size == 1 and settlement.size == 1 {
    @count(:gateway, "differing", first.money)
    @count(:settlement, "differing", settlement[0].money)
    return @add_row(:differing, concat([start, first.part_cells(), settlement[0].part_cells()]))
  }

  if not is_explained { @groups += 1 }
  for side in Side.all {
    for line in if side == :gateway { gateway } else { settlement } {
      if is_explained {
        @count(side, "explained", line.money)
        @add_row(:explained, concat([start, ",{side}", line.part_cells()]))
      } else {
        @add_unpaired(:ambiguous, "{@groups},amounts_differ,", side, line)
      }
    }
  }
}

// Takes each reference, merchant and currency through the first round, and then sees if what's left
// is a trail. Returns each file's other leftovers.
fn Run.match_by_reference(edit self, files: [List<Line>], fee: Fee) -> List<List<Line>> {
  by_names = files.map(file => file.group_by(line => line.names()))
  var left: List<List<Line>> = [[], []]
  for names in Set.of(by_names[0].keys() + by_names[1].keys()).keys().sorted() {
    rest = @walk(:same_reference, by_names.map(file => file.get(names) else []), 0)
    if rest.all(lines => lines.any(line => not line.reference.is_empty())) {
      @add_trail(rest[0], rest[1], fee)
    } else {
      for side, lines in rest { left[side] += lines }
    }
  }

  left
}

fn Run.totals(self) -> List<u8> {
  var text = "currency,file,result,lines,cents\n"
  for currency in Set.of(@tallies.keys().map(key => key.0)).keys().sorted() {
    for side in Side.all {
      for heading in [
        "input", "exact", "explained", "differing", "probable", "ambiguous", "missing", "rejected",
      ] {
        (count, cents) = @tallies.get((currency, "{side}", "{heading}")) else (0, 0)
        text.add("{currency},{side},{heading},{count},{cents}\n")
      }
    }
  }

  text.into_bytes()
}

// Returns each result's bytes, by its name.
pub fn reconcile(
  gateway: [u8],
  settlement: [u8],
  window: Duration,
  fee: Fee,
) -> Map<Text, List<u8>> {
  var run = Run { files: Outcome.all.map(outcome => concat([rows.header(outcome), "\n"])) }
  var files: List<List<Line>> = [run.read(:gateway, gateway)]
  files.push(run.read(:settlement, settlement))
  files = run.match_by_reference(files, fee)
  files = run.walk(:closest_in_time, files, window.micros())
  _ = run.walk(:only_one_left, files, window.micros())
  var results = Map.of(Outcome.all, outcome => ("{outcome}.csv", run.files[Int(outcome)]))
  results["totals.csv"] = run.totals()
  results
}
