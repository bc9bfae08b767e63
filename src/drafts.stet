// Adds rows to the results while they're still drafts. results.stet names the files, and puts them
// in place.
import io
import ./rows { Rows }
import ./scratch
import ./totals { Outcome }

// `files` has a draft for each outcome. `late` has the probable matches that go after all the
// others.
pub type Drafts {
  pub readonly folder: read io.Folder,
  pub readonly files: List<io.File>,
  late: io.File,
}

// Starts each outcome's file with its header.
pub fn Drafts.create(
  folder: io.Folder,
  create_file: fn(Outcome) -> io.File fails io.Error,
) -> Drafts {
  var drafts = Drafts { folder, files: [], late: scratch.create(folder) }
  for outcome in Outcome.all {
    drafts.files.push(create_file(outcome))
    drafts.add(outcome, "{rows.header(outcome)}\n")
  }

  drafts
}

pub fn Drafts.add(self, outcome: Outcome, text: [u8]) { @files[Int(outcome)].add(text) }

const renumbered_bytes = 32 << 10

// Renumbering makes a copy, so this does a few rows at a time.
fn Drafts.add_ambiguous(self, text: [u8], earlier_groups: Int) {
  var rest = text
  while not rest.is_empty() {
    least = min(renumbered_bytes, rest.size - 1)
    end = least + rest[least..].find_or_end('\n') + 1
    @add(:ambiguous, rows.renumbered(rest[..end], 0, earlier_groups))
    rest = rest[end..]
  }
}

// `earlier_groups` is added to the number of each row's group.
pub fn Drafts.write(self, written: Rows, earlier_groups: Int = 0, is_late: Bool = false) {
  for outcome in Outcome.all {
    text = written.text(outcome)
    if text.is_empty() { continue }
    match outcome {
      :ambiguous => @add_ambiguous(text, earlier_groups)
      :probable if is_late => @late.add(text)
      else => @add(outcome, text)
    }
  }
}

// Returns each outcome's file, with all its rows.
pub fn Drafts.into_files(take self) -> List<io.File> {
  @late.read_with(text => @add(:probable, text))
  take @files
}

// Returns the only file that's wanted from a run that stops.
pub fn Drafts.into_rejected(take self) -> io.File { @files.remove(Int(Outcome.rejected)) }
