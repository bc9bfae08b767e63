// Checks the rule in whole runs, on drawn lines of every kind.
import csv
import io
import random
import system { FakeDisk }
import ./jobs
import ./rounds

with Fs, Disk, FileInfo, FileControl = FakeDisk.new()

// What follows a line's reference, and whether that reference is then in its export.
table Ending     | text: Str                           | counts: Bool {
  payment        | ",m,USD,1,2027-01-05T12:00:00Z"     | true
  other_payment  | ",n,USD,1,2027-01-05T12:00:00Z"     | true
  bad_currency   | ",m,US,1,2027-01-05T12:00:00Z"      | true
  bad_amount     | ",m,USD,1.005,2027-01-05T12:00:00Z" | true
  bad_time       | ",m,USD,1,2027-01-05T12:00:00"      | true
  no_merchant    | ",,USD,1,2027-01-05T12:00:00Z"      | true
  nul_byte       | ",m\0,USD,1,2027-01-05T12:00:00Z"   | true
  bad_quotes     | ",m\",USD,1,2027-01-05T12:00:00Z"   | false
  too_few_cells  | ",m,USD,1"                          | false
  too_many_cells | ",m,USD,1,2027-01-05T12:00:00Z,"    | false
}

data DrawnLine { reference: Text, is_quoted: Bool, ending: Ending }

fn DrawnLine.text(self) -> Text {
  cell = if @is_quoted { "\"{@reference.replace("\"", "\"\"")}\"" } else { @reference }
  "{cell}{@ending.text}\n"
}

// The references often recur, or begin with one another.
fn draw_lines(edit rng: random.Rng, prefix: Str) -> List<DrawnLine> {
  (variety, payments_in_ten) = (1 + rng.below(40), rng.below(10))
  List.filled_by(rng.below(60), _ => {
    suffix = ["", "", "", "", "0", "\0", "\0m", ",", "\""][rng.below(9)]
    DrawnLine {
      reference: if rng.below(10) == 0 { "" } else { "{prefix}{rng.below(variety)}{suffix}" },
      is_quoted: suffix is "," | "\"" or rng.below(4) == 0,
      ending: Ending.all[
        rng.below(if rng.below(10) < payments_in_ten { 2 } else { Ending.all.size })
      ],
    }
  })
}

test "reference_in_other_file is yes exactly when the other export has it on a line that counts" {
  set_time_limit(120s)
  seed = each(0..300)
  var rng = random.new(u64(seed))
  prefix = "p".repeat([0, 10, 300][rng.below(3)])
  drawn = List.filled_by(2, _ => draw_lines(edit rng, prefix))
  texts = drawn.map(lines => jobs.header + lines.map(line => line.text()).join(""))
  jobs.save_exports(texts[0], texts[1])
  _ = rounds.reconcile(jobs.job(jobs.budget_for(seed)))
  for name in ["probable", "ambiguous", "missing"] {
    text = io.read_text("out/{name}.csv")
    var row = csv.named_reader(text, ',')
    while row.next() {
      for side, file in ["gateway", "settlement"] {
        start = if row.get("file") == file { "" } else { "{file}_" }
        number = row.get("{start}line")?.to_int() else continue
        reference = drawn[side][number - 2].reference
        is_there = not reference.is_empty()
          and drawn[1 - side].any(other => other.reference == reference and other.ending.counts)
        expect row.get("{start}reference_in_other_file") == if is_there { "yes" } else { "no" }
      }
    }
  }
}
