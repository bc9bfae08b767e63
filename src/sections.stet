// One lane's share of reading an export. It takes a section at a time, and deals its payments into
// buckets.
import io
import ./buckets { Plan }
import ./buffer { Buffer }
import ./exports { Export }
import ./ledger { Ledger }
import ./parser { Parser }
import ./pieces { LineTooLong, Range }
import ./piles { Dealer, Pile, Writer }
import ./rejected_rows
import ./spools { Spool }
import ./usual

// What a lane found in a section. If it's cut short, the line after its `lines` is too long.
pub data Section {
  number: Size,
  lane: Size,
  lines: Size,
  rejected_range: Range,  // where its rows are in the lane's file of rejected rows
  is_cut_short: Bool,
}

pub data LaneReport {
  by_reference: Pile,
  by_amount: Pile,
  mentions: Pile,
  sections: List<Section>,
  longest_line: Size,
}

pub type SectionReader {
  export: read Export,
  lane: Size,
  piece: Buffer,
  parser: Parser,
  by_reference: Dealer,
  by_amount: Dealer,
  writer: Writer,
  stash: rejected_rows.Stash,
  sections: List<Section> = [],
}

// The piles go in `pile_file`, and any other scratch file in `folder`.
pub fn SectionReader.new(
  export: Export,
  plan: Plan,
  lane: Size,
  pile_file: io.File,
  rejected_file: io.File,
  folder: io.Folder,
) -> SectionReader {
  piece_bytes = export.limits.piece_bytes
  SectionReader {
    export,
    lane,
    writer: Writer.new(pile_file, piece_bytes),
    piece: Buffer.new(piece_bytes + usual.reach),
    parser: Parser.new(export.layout, Spool.new(folder, piece_bytes)),
    by_reference: plan.by_reference.dealer(),
    by_amount: plan.by_amount.dealer(),
    stash: rejected_rows.Stash.new(rejected_file),
  }
}

// Reads a section of `1 << section_bits` bytes. Returns false if a line that's too long cut it
// short.
pub fn SectionReader.read(edit self, number: Size, section_bits: Int) -> Bool {
  (start, end) = (number << section_bits, (number + 1) << section_bits)
  var part = @export.part(start, end, edit @piece), is_cut_short = false
  @parser.start_section(start)
  while (part.read_piece(edit @piece) catch LineTooLong(_) {
    is_cut_short = true
    false
  }) {
    @deal_piece()
  }

  @sections.push(Section {
    number,
    lane: @lane,
    lines: @parser.lines_in_section(),
    rejected_range: @stash.end_section(),
    is_cut_short,
  })

  not is_cut_short
}

fn SectionReader.deal_piece(edit self) {
  @piece.make_room(usual.reach)
  var at = 0
  while at < @piece.size {
    at = @parser.add_lines(@piece, at, @export.side, @export.layout)
    @by_reference.deal(edit @parser.by_reference, edit @writer)
    @by_amount.deal(edit @parser.by_amount, edit @writer)
    @parser.mentions.spill_if_full()
    @stash.add(@parser.rows.text(:rejected))
    Ledger.post(@parser.rows.postings)
    @parser.rows.clear()
  }
}

pub fn SectionReader.finish(take self) -> LaneReport {
  by_reference = @by_reference.finish(@lane, edit @writer)
  mentions = @deal_mentions()
  by_amount = @by_amount.finish(@lane, edit @writer)
  @writer.finish()
  LaneReport {
    by_reference,
    by_amount,
    mentions,
    sections: @sections,
    longest_line: @parser.longest_line,
  }
}

// Mentions go in the buckets by reference, but in a pile of their own. The budget has no room for
// a third dealer, so they wait in a spool until the payments' dealer has finished its pile.
fn SectionReader.deal_mentions(edit self) -> Pile {
  while not @parser.mentions.is_empty() {
    _ = @parser.mentions.take_block((edit held) => @by_reference.deal(edit held, edit @writer))
  }

  @by_reference.finish(@lane, edit @writer)
}
