// The slow model of a whole run. It follows README.md's words, and shares no code with the program
// or with the plain version.
import ./fees { Fee }

// With so few values, payments often collide and tie.
pub type Few = Int where 0 <= it <= 2
pub type Minute = Int where 0 <= it <= 20
pub data Line { is_gateway: Bool, reference: Few, kind: Int where 0 <= it <= 5, minute: Minute }

pub fn Line.side(self) -> Str {
  if @is_gateway { "gateway" } else { "settlement" }
}

pub fn Line.reference_text(self) -> Text { "r".repeat(@reference) }

// Each later kind differs from the first in one way.
pub fn Line.merchant(self) -> Str {
  if @kind == 1 { "mm" } else { "m" }
}

pub fn Line.currency(self) -> Str {
  if @kind == 2 { "EUR" } else { "USD" }
}

pub fn Line.dollars(self) -> Int { [7, 7, 7, -7, 6, 1][@kind] }

pub fn Line.time(self) -> Text { "2027-01-05T12:{@minute.zero_pad(2)}:00Z" }

pub fn Line.text(self) -> Text {
  "{@reference_text()},{@merchant()},{@currency()},{@dollars()},{@time()}\n"
}

// An outcome, and the indexes of the lines that share it, in order. `difference` is the one that
// their rows give.
pub data Group { outcome: Text, members: List<Int>, difference: Int? = none }

// Removes from `left` and returns each set of two or more that `is_linked` connects.
fn take_connected(edit left: List<Int>, is_linked: fn(Int, Int) -> Bool) -> List<List<Int>> {
  var sets = List<List<Int>>()
  for start in copy left {
    var members: List<Int> = [start]
    while left.first_where(a => not members.has(a) and members.any(b => is_linked(a, b)))
        is some(more) {
      members.push(more)
    }

    if members.size > 1 {
      left.retain(index => not members.has(index))
      sets.push(members.sorted())
    }
  }

  sets
}

pub fn are_alike(a: Line, b: Line) -> Bool { a.is_gateway != b.is_gateway and a.kind == b.kind }
pub fn minutes_apart(a: Line, b: Line) -> Int { (a.minute - b.minute).abs() }

fn single_closest(lines: [Line], left: [Int], of: Int, window: Int) -> Int? {
  partners = left.filter(other => {
    are_alike(lines[of], lines[other]) and minutes_apart(lines[of], lines[other]) <= window
  })

  best = try partners.map(other => minutes_apart(lines[of], lines[other])).min()
  [only] = partners.filter(other => minutes_apart(lines[of], lines[other]) == best) else return none
  only
}

pub fn share_a_trail(a: Line, b: Line) -> Bool {
  a.is_gateway != b.is_gateway
    and a.reference > 0
    and (a.reference, a.merchant(), a.currency()) == (b.reference, b.merchant(), b.currency())
}

fn allowed_on(line: Line, fee: Fee) -> i128 {
  var cents = 0
  while cents * 1_000_000 < line.dollars().abs() * 100 * fee.millionths { cents += 1 }
  i128(cents) + fee.fixed_cents
}

fn trail_of(lines: [Line], members: [Int], fee: Fee) -> Group {
  gateway = members.map(index => lines[index]).filter(line => line.is_gateway)
  settlement = members.map(index => lines[index]).filter(line => not line.is_gateway)
  difference = 100 * (gateway.sum(line => line.dollars()) - settlement.sum(line => line.dollars()))
  if 0 <= difference <= gateway.sum(line => allowed_on(line, fee)) {
    Group { outcome: "explained", members, difference }
  } else if members.size == 2 {
    Group { outcome: "differing", members, difference }
  } else {
    Group { outcome: "amounts_differ", members }
  }
}

pub fn groups(lines: [Line], window: Int, fee: Fee) -> List<Group> {
  var left = List.filled_by(lines.size, index => index), found = List<Group>()
  for members in take_connected(edit left, (a, b) => {
    are_alike(lines[a], lines[b])
      and lines[a].reference == lines[b].reference
      and lines[a].reference > 0
  }) {
    found.push(Group {
      outcome: if members.size == 2 { "exact" } else { "same_reference" },
      members,
    })
  }

  for members in take_connected(edit left, (a, b) => share_a_trail(lines[a], lines[b])) {
    found.push(trail_of(lines, members, fee))
  }

  closest = List.filled_by(lines.size, index => if left.has(index) {
    single_closest(lines, left, index, window)
  } else {
    none
  })

  for members in take_connected(edit left, (a, b) => closest[a] == b and closest[b] == a) {
    found.push(Group { outcome: "probable", members })
  }

  for members in take_connected(edit left, (a, b) => {
    are_alike(lines[a], lines[b]) and minutes_apart(lines[a], lines[b]) <= window
  }) {
    found.push(Group {
      outcome: if members.size == 2 { "probable" } else { "close_in_time" },
      members,
    })
  }

  for index in left { found.push(Group { outcome: "missing", members: [index] }) }
  found.sorted_by(group => group.members[0])
}

pub fn totals(lines: [Line], found: [Group]) -> Text {
  var text = "currency,file,result,lines,cents\n"
  for currency in ["EUR", "USD"] {
    if not lines.any(line => line.currency() == currency) { continue }
    for side in ["gateway", "settlement"] {
      for result in [
        "input", "exact", "explained", "differing", "probable", "ambiguous", "missing", "rejected",
      ] {
        counted = found
          .filter(group => {
            is_ambiguous = group.outcome is "same_reference" | "amounts_differ" | "close_in_time"
            result == "input" or result == group.outcome or (result == "ambiguous" and is_ambiguous)
          })
          .flat_map(group => group.members.map(index => lines[index]))
          .filter(line => line.currency() == currency and line.side() == side)
        text.add(
          "{currency},{side},{result},{counted.size},{counted.sum(line => line.dollars() * 100)}\n"
        )
      }
    }
  }

  text
}
