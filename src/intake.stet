// Takes in a whole export. The lanes read its sections side by side, and this puts together what
// they found.
import cores
import io
import ./buckets { Plan }
import ./budget
import ./drafts { Drafts }
import ./exports { BadExport, Export }
import ./payment { Side }
import ./piles { Pile }
import ./places { Numbering }
import ./records { Order }
import ./rejected_rows { Stashed }
import ./scratch
import ./sections { LaneReport, Section, SectionReader }
import ./turns { Turns }

// An export's payments. Those with no reference can't match by it, and are leftovers from the
// start. The mentions are in the buckets by reference.
pub data Dealt {
  by_reference: List<Pile>,
  by_amount: List<Pile>,
  mentions: List<Pile>,
  numbering: Numbering,
}

pub fn Dealt.piles(self, order: Order) -> [Pile] {
  if order == :by_reference { @by_reference } else { @by_amount }
}

pub fn Dealt.has_mentions(self, bucket: Size) -> Bool {
  @mentions.any(pile => pile.chains[bucket].count > 0)
}

const max_sections = 256

// Deals the payments to `pile_files`, which has one for each lane. Writes the rejected lines to
// `drafts`, and counts all the lines as input.
pub fn take_in(export: Export, plan: Plan, pile_files: [io.File], drafts: Drafts) -> Dealt {
  // The export is checked for changes after its last line has been read.
  claim if succeeds { Export.check_unchanged returned _ }
  claim before read_sections { Export.check_unchanged never called }

  piece_bytes = export.limits.piece_bytes
  section_bits = (max(export.size() / max_sections, piece_bytes) - 1).bit_width()
  rejected_files = pile_files.map(_ => scratch.create(drafts.folder))
  reports = read_sections(export, section_bits, plan, pile_files, rejected_files, drafts.folder)
  export.check_unchanged()
  leave_room_for_long_lines(export, reports)

  in_order = reports.flat_map(report => report.sections).sorted_by(section => section.number)
  first_lines = number_lines(in_order, export.side)
  stashed = in_order.map(section => Stashed {
    lane: section.lane,
    range: section.rejected_range,
    line_offset: first_lines[section.number],
  })

  rejected_rows.write(stashed, rejected_files, export.side, piece_bytes, drafts)
  Dealt {
    by_reference: reports.map(report => report.by_reference),
    by_amount: reports.map(report => report.by_amount),
    mentions: reports.map(report => report.mentions),
    numbering: Numbering { section_bits, first_lines },
  }
}

fn read_sections(
  export: Export,
  section_bits: Int,
  plan: Plan,
  pile_files: [io.File],
  rejected_files: [io.File],
  folder: io.Folder,
) -> List<LaneReport> {
  with Turns = turns.Queue.new(export.size().ceil_div(1 << section_bits)) {
    cores.map(List.filled_by(pile_files.size, lane => lane), lane => {
      var reader =
        SectionReader.new(export, plan, lane, pile_files[lane], rejected_files[lane], folder)
      while Turns.draw() is some(number) {
        if not reader.read(number, section_bits) { Turns.stop() }
      }

      reader.finish()
    })
  }
}

// Long lines take memory in every lane that meets them, so the rest of the run gets fewer cores.
fn leave_room_for_long_lines(export: Export, reports: [LaneReport]) {
  for report in reports {
    cores.at_most(budget.cores_for(report.longest_line, export.limits))
  }
}

// Returns the number of each section's first line, or fails at the first line that's too long.
fn number_lines(in_order: [Section], side: Side) -> List<Size> {
  var first_lines = List<Size>(), next_line = 2  // The header is line 1.
  for section in in_order {
    first_lines.push(next_line)
    next_line += section.lines
    if section.is_cut_short { fail BadExport { side, problem: :line_too_long(next_line) } }
  }

  first_lines
}
