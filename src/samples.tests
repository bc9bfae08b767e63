// Generates exports. Most cells are ordinary, and the rest are at the edges of what can be read.
import random { Rng }

fn pick(edit rng: Rng, choices: [Str]) -> Text { choices[rng.below(choices.size)] }

fn any_reference(edit rng: Rng, prefix: Str) -> Text {
  match rng.below(12) {
    0 => ""
    1 => pick(edit rng, ["a", "aa", "é", `"a,b"`, `"a""b"`, `"a"`, "a\rb", "a\0", "a\"", "\t", "~"])
    2 => prefix
    3 | 4 => "{prefix}{rng.below(3)}{"-".repeat(rng.below(20))}{rng.below(3)}"
    else => "{prefix}{rng.below(1 << rng.below(40))}"
  }
}

fn any_merchant(edit rng: Rng) -> Text {
  match rng.below(12) {
    0 => pick(edit rng, ["", "m\0", `"Birch, Ltd"`, `"m"`, "Café", "m m"])
    1 => "m".repeat(1 + rng.below(70))
    else => pick(edit rng, ["m", "merchant_0001", "merchant_0002"])
  }
}

fn any_currency(edit rng: Rng) -> Text {
  if rng.below(8) > 0 { return "USD" }
  pick(edit rng, ["EUR", "usd", "AAA", "zZz", "US", "USDX", "U$D", "@SD", "U[D", "US`", "US\{"])
}

pub fn any_amount(edit rng: Rng) -> Text {
  match rng.below(8) {
    0 => pick(edit rng, [
      "0", "-0.00", "+5", "05.0", "5.000", "5.001", "5.", ".50", "", "-", "5:00",
    ])
    1 => "{pick(edit rng, ["", "-"])}92233720368547758.0{7 + rng.below(3)}"
    2 | 3 => {
      (sign, fraction) = (pick(edit rng, ["", "", "-"]), pick(edit rng, ["", ".5", ".55", ".56"]))
      "{sign}{rng.below(1 << rng.below(56))}{fraction}"
    }
    else => pick(edit rng, ["5.00", "19.99"])
  }
}

pub fn any_time(edit rng: Rng) -> Text {
  if rng.below(4) > 0 { return "2027-01-05T12:{rng.below(20).zero_pad(2)}:00Z" }
  year = pick(edit rng, ["2027", "2027", "2028", "2000", "2099", "2100", "1999", "0000", "9999"])
  day = pick(edit rng, ["01-05", "01-05", "01-01", "02-28", "02-29", "04-31", "12-31", "13-01"])
  clock = pick(edit rng, ["T12:05:00", "T00:00:00", "T23:59:59", "T23:59:60", " 12:05:00"])
  fraction =
    pick(edit rng, ["", "", "", ".5", ".000", ".123456", ".1234567", ".1234567890123", "."])
  zone = pick(edit rng, ["Z", "Z", "Z", "z", "+00:00", "-05:30", "+23:59", "+24:00", "+01", ""])
  "{year}-{day}{clock}{fraction}{zone}"
}

// Each line has a cell for each column, and the export has them in an order of its own.
fn export_of(edit rng: Rng, take lines: List<List<Text>>) -> List<u8> {
  var columns = List.filled_by(5 + rng.below(3), index => index)
  rng.shuffle(edit columns)
  rng.shuffle(edit lines)
  lines.insert(0, ["reference", "merchant", "currency", "amount", "time", "note", "other"])
  ending = pick(edit rng, ["\n", "\n", "\r\n"])
  var text = ""
  for line in lines {
    if not text.is_empty() { text.add(ending) }
    text.add(columns.map(column => line[column]).join(","))
    if rng.below(30) == 0 {
      text.add(pick(edit rng, ["\n", "\njunk", "\n,,,,,,,,,,,,", "\n\r\r"]))
    }
  }

  if rng.below(3) > 0 { text.add(ending) }
  text.into_bytes()
}

// Returns a gateway export and a settlement export, with about `count` lines of up to 600 bytes.
pub fn exports(seed: u64, count: Size) -> (List<u8>, List<u8>) {
  var rng = random.new(seed), files: List<List<List<Text>>> = [[], []]
  prefix = "p".repeat([0, 4, 4, 21, 60, 300][rng.below(6)])
  for _ in 0..count {
    paid: List<Text> = [
      any_reference(edit rng, prefix),
      any_merchant(edit rng),
      any_currency(edit rng),
      any_amount(edit rng),
    ]
    for edit file in files {
      for _ in 0..[0, 1, 1, 1, 1, 1, 1, 2][rng.below(8)] {
        var line = paid + [any_time(edit rng), "n".repeat(rng.below(1 << rng.below(8))), ""]
        if rng.below(8) == 0 { line[0] = any_reference(edit rng, prefix) }
        if rng.below(8) == 0 { line[3] = any_amount(edit rng) }
        if rng.below(20) == 0 { line[6] = `"a,b"` }
        file.push(line)
      }
    }
  }

  (export_of(edit rng, files[0]), export_of(edit rng, files[1]))
}
