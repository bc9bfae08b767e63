// Reads an export, and deals its payments into buckets. The lanes take a section of it at a time.
import cores
import io
import ./buckets { Plan }
import ./budget
import ./buffer { Buffer }
import ./drafts { Drafts }
import ./ledger { Ledger }
import ./lines { Layout }
import ./parser { Parser }
import ./payment { Payment, Side }
import ./pieces { LineTooLong, Lines, Range }
import ./piles { Dealer, Pile, Writer }
import ./places { Numbering }
import ./records
import ./rows
import ./scratch
import ./spools { Spool }
import ./syncing
import ./turns { Turns }
import ./usual

pub type BadExport { side: Side, problem: Problem }
type Problem = bad_header(lines.BadHeader) | line_too_long(Size)

BadExport is Shown {
  fn text(self) -> LogLine {
    match @problem {
      :bad_header(reason) => "the {@side} file: {reason}"
      :line_too_long(line) => "the {@side} file: line {line} is too long for this --memory"
    }
  }
}

fn read_header(edit reader: io.Reader, side: Side, limits: pieces.Limits) -> Layout {
  header = pieces.take_line(edit reader, limits.max_line_bytes) catch LineTooLong(_) {
    fail BadExport { side, problem: :line_too_long(1) }
  }

  Layout.of(pieces.cut_line(header).0) catch reason {
    fail BadExport { side, problem: :bad_header(reason) }
  }
}

// Fails if the export is missing or has a bad header. It skips a pipe, which can only be read once.
pub fn check_header(path: Path, side: Side, limits: pieces.Limits) {
  if io.stat(path) is some(found) and found.kind is not :file | :folder { return }
  var reader = io.reader(path)
  _ = read_header(edit reader, side, limits)
}

// An export that can be read at any offset. `body` is its lines after the header, and `stat`
// is from before any of it was read.
pub type Export {
  side: Side,
  file: io.File,
  stat: io.Stat,
  body: Range,
  layout: Layout,
  limits: pieces.Limits,
}

// A pipe is copied to a scratch file in `folder`.
pub fn open(path: Path, side: Side, limits: pieces.Limits, folder: io.Folder) -> Export {
  file = io.open(path)
  stat = file.stat()
  var reader = file.reader()
  layout = read_header(edit reader, side, limits)
  if reader.size() is some(end) {
    body = Range { start: reader.position(), end }
    return Export { side, file, stat, body, layout, limits }
  }

  copied = pieces.copy_to_disk(edit reader, folder, limits.max_line_bytes)
  body = Range { start: 0, end: copied.size() }
  Export { side, stat: copied.stat(), file: copied, body, layout, limits }
}

pub fn Export.size(self) -> Size { @body.size() }

// Lines from two versions of an export would still balance, and so would only some of its lines.
fn Export.check_unchanged(self) {
  if @file.stat() != @stat { fail @file.error(:changed) }
}

// Returns the lines that begin from `start` up to `end` bytes into the body.
fn Export.part(self, start: Size, end: Size, edit spare: Buffer) -> Lines {
  from self

  Lines { file: @file, range: @body, limits: @limits }.part(start, end, edit spare)
}

// Visits the payments in about `size` bytes from offset `at` into the body. That's at least one
// line, however long. Bad lines are skipped, and are reported when the whole export is read.
pub fn Export.each_payment(self, at: Size, size: Size, edit piece: Buffer, visit: fn(Payment)) {
  start = @part(0, at, edit piece).range.size()
  var part = @part(start, start + size, edit piece)
  while (part.read_piece(edit piece) catch LineTooLong(_) { return }) {
    for line in piece.filled().lines() {
      visit(@layout.read(line, 0) catch _ { continue })
    }
  }
}

// An export's payments. Those with no reference can't match by it, and are leftovers from the
// start. The mentions are in the buckets by reference.
pub data Dealt {
  by_reference: List<Pile>,
  by_amount: List<Pile>,
  mentions: List<Pile>,
  numbering: Numbering,
}

pub fn Dealt.piles(self, order: records.Order) -> [Pile] {
  if order == :by_reference { @by_reference } else { @by_amount }
}

pub fn Dealt.has_mentions(self, bucket: Size) -> Bool {
  @mentions.any(pile => pile.chains[bucket].count > 0)
}

const max_sections = 256

// What a lane found in a section. `rejected` is where it put the rows of the lines that it
// rejected.
data Section { number: Size, lane: Size, lines: Size, rejected: Range, is_cut_short: Bool }

data LaneReport {
  by_reference: Pile,
  by_amount: Pile,
  mentions: Pile,
  sections: List<Section>,
  longest_line: Size,
}

// Deals the payments to `files`, which has one for each lane. Writes the rejected lines to
// `drafts`, and counts all the lines as input.
pub fn Export.deal(self, plan: Plan, files: [io.File], drafts: Drafts) -> Dealt {
  // The export is checked for changes after its last line has been read.
  claim if succeeds { Export.check_unchanged returned _ }
  claim before Export.read_sections { Export.check_unchanged never called }

  section_bits = (max(@size() / max_sections, @limits.piece_bytes) - 1).bit_width()
  rejected = files.map(_ => scratch.create(drafts.folder))
  reports = with Turns = turns.Queue.new(@size().ceil_div(1 << section_bits)) {
    cores.map(List.filled_by(files.size, lane => lane), lane => {
      @read_sections(section_bits, plan, lane, files[lane], rejected[lane], drafts.folder)
    })
  }

  @check_unchanged()
  for report in reports {
    cores.at_most(budget.cores_for(report.longest_line, @limits))
  }

  var first_lines = List<Size>(), next_line = 2, unwritten = Deque<Rejected>()
  for section in reports.flat_map(report => report.sections).sorted_by(each => each.number) {
    if section.is_cut_short {
      fail BadExport { side: @side, problem: :line_too_long(next_line + section.lines) }
    }

    if section.rejected.size() > 0 {
      unwritten.push_back(Rejected {
        lane: section.lane,
        range: section.rejected,
        first_line: next_line,
      })
    }

    first_lines.push(next_line)
    next_line += section.lines
  }

  if not unwritten.is_empty() { @write_rejected(unwritten, rejected, drafts) }
  Dealt {
    by_reference: reports.map(report => report.by_reference),
    by_amount: reports.map(report => report.by_amount),
    mentions: reports.map(report => report.mentions),
    numbering: Numbering { section_bits, first_lines },
  }
}

// Rows in a lane's file, whose lines are numbered from their section's first.
data Rejected { lane: Size, range: Range, first_line: Size }

fn Export.write_rejected(self, take unwritten: Deque<Rejected>, files: [io.File], drafts: Drafts) {
  _ = cores.fold_stream(
    unwritten,
    (edit left) => @next_rejected(edit left, files),
    :in_order,
    (),
    ((piece, first)) => {
      syncing.let_run()
      rows.renumbered(piece.filled(), @side.name.size + 1, first)
    },
    (_, text) => drafts.add(:rejected, text),
  )
}

// Returns a piece of the rows, and their section's first line.
fn Export.next_rejected(self, edit left: Deque<Rejected>, files: [io.File]) -> (Buffer, Size)? {
  next = try left.pop_front()
  limits = pieces.Limits { ..@limits, max_line_bytes: max(next.range.size(), @limits.piece_bytes) }
  var unread = Lines { file: files[next.lane], range: next.range, limits }, piece = Buffer.new()
  _ = unread.read_piece(edit piece) catch LineTooLong(_) { panic("a row fits its range") }
  if unread.range.size() > 0 { left.push_front(Rejected { ..next, range: unread.range }) }
  (piece, next.first_line)
}

fn Export.read_sections(
  self,
  section_bits: Int,
  plan: Plan,
  lane: Size,
  file: io.File,
  rejected: io.File,
  folder: io.Folder,
) -> LaneReport {
  var writer = Writer.new(file, @limits.piece_bytes)
  var piece = Buffer.new(@limits.piece_bytes + usual.reach)
  var parser = Parser.new(@layout, Spool.new(folder, @limits.piece_bytes))
  var by_reference = plan.by_reference.dealer(), by_amount = plan.by_amount.dealer()
  var sections = List<Section>(), rejected_bytes = 0
  while Turns.draw() is some(number) {
    (start, first_rejected) = (number << section_bits, rejected_bytes)
    var part = @part(start, (number + 1) << section_bits, edit piece), is_cut_short = false
    parser.start_section(start)
    while (part.read_piece(edit piece) catch LineTooLong(_) {
      is_cut_short = true
      false
    }) {
      piece.make_room(usual.reach)
      var at = 0
      while at < piece.size {
        at = parser.add_lines(piece, at, @side, @layout)
        by_reference.deal(edit parser.by_reference, edit writer)
        by_amount.deal(edit parser.by_amount, edit writer)
        parser.mentions.make_room()
        text = parser.rows.text(:rejected)
        if not text.is_empty() { rejected.write_at(rejected_bytes, text) }
        rejected_bytes += text.size
        Ledger.post(parser.rows.postings)
        parser.rows.clear()
      }
    }

    if is_cut_short { Turns.stop() }
    range = Range { start: first_rejected, end: rejected_bytes }
    sections.push(Section {
      number,
      lane,
      lines: parser.lines_in_section(),
      rejected: range,
      is_cut_short,
    })
  }

  // The mentions have waited for this dealer, since there's no room for another.
  payments = by_reference.finish(lane, edit writer)
  while not parser.mentions.is_empty() {
    parser.mentions.load_oldest()
    by_reference.deal(edit parser.mentions.records, edit writer)
  }

  report = LaneReport {
    by_reference: payments,
    by_amount: by_amount.finish(lane, edit writer),
    mentions: by_reference.finish(lane, edit writer),
    sections,
    longest_line: parser.longest_line,
  }

  writer.finish()
  report
}
