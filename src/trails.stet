// Round 2, which finds trails. Round 1's leftovers come in order of reference, merchant and
// currency, so this only has to hold those that share the latest, until the walk has passed them.
import io
import ./balances { Amounts, Balance, Verdict }
import ./block
import ./buffer { Buffer }
import ./fees { Fee }
import ./payment { Side }
import ./places { Numbering }
import ./records { Fields, Record }
import ./rows { Line, Rows }
import ./spools { Spool }

// Leftovers whose records by reference begin with `names`. They may turn out to be no trail, so
// each side's spool has them as the later rounds would. It's closed once any has been handed on.
pub type Trail {
  names: List<u8> = [],
  balance: Balance,
  spools: [Spool; 2],
  is_closed: Bool = false,
}

// A side that has more than `block_bytes` of records puts them in a scratch file in `folder`.
pub fn Trail.new(fee: Fee, folder: io.Folder, block_bytes: Size) -> Trail {
  Trail {
    balance: Balance.new(fee),
    spools: [Spool.new(folder, block_bytes), Spool.new(folder, block_bytes)],
  }
}

pub inline fn Trail.is_empty(self) -> Bool { @spools[0].is_empty() and @spools[1].is_empty() }

// Whether it has lines to hand on, and can get no more from a walk that's at these two records.
pub inline fn Trail.ends_before(self, gateway: [u8], settlement: [u8]) -> Bool {
  not @is_empty() and not gateway.starts_with(@names) and not settlement.starts_with(@names)
}

// Whether a leftover may come next. The totals would still balance if a trail were parted, or two
// were mixed.
inline fn Trail.can_take(self, names: [u8]) -> Bool {
  if @is_empty() { @names.less(names) } else { names == @names and not @is_closed }
}

// Call this before each `add`.
pub inline fn Trail.spill_if_full(edit self) {
  for edit spool in @spools { spool.spill_if_full() }
}

pub inline fn Trail.add(edit self, side: Side, names: [u8], fields: Fields) {
  // The line counts toward its own trail, and nothing from the one before does.
  spec none_yet = Amounts { gateway: [], settlement: [] }
  spec earlier = if (old self).is_empty() { none_yet } else { old @balance.amounts }
  claim @balance.amounts == earlier.with_line(side, fields.money.cents)
  claim @balance.fee == old @balance.fee
  claim (old self).is_empty() or (names == old @names and not old @is_closed)

  if not @can_take(names) { panic("a trail's lines come together") }
  if @is_empty() {
    @names.clear()
    @names.extend(names)
    (@balance, @is_closed) = (Balance.new(@balance.fee), false)
  }

  @balance.add(side, fields.money.cents)
  records.encode(fields, :by_amount, edit @spools[Int(side)].records)
}

spec fn Trail.deserves(self, verdict: Verdict) -> Bool {
  @balance.amounts.deserve(verdict, @balance.fee)
}

// Passes a block of its lines to their result, or to `leftovers` if they're no trail, and returns
// their size. `groups` is how many ambiguous groups have been opened.
pub simd fn Trail.hand_on(
  edit self,
  numberings: [Numbering; 2],
  edit groups: Int,
  edit rows: Rows,
  edit leftovers: [Spool; 2],
) -> Size {
  from constants

  // Every block goes where the rule says, by all the lines that were added.
  claim @is_closed and identical(@balance, old @balance)
  claim before Rows.add_explained(_, cents, _, _) {
    (old self).deserves(:explained) and cents == (old @balance.amounts).difference()
  }

  claim before Rows.add_differing(_, cents, _, _) {
    (old self).deserves(:differing) and cents == (old @balance.amounts).difference()
  }

  claim before Rows.add_ambiguous(_, _, reason, _, _) {
    (old self).deserves(:amounts_differ) and reason == :amounts_differ
  }

  // No line of a trail reaches the rounds that could match it with a stranger.
  claim (old self).deserves(:no_trail) or identical(leftovers, old leftovers)

  (verdict, difference) = (@balance.verdict(), @balance.difference)
  if verdict == :amounts_differ and not @is_closed { groups += 1 }
  @is_closed = true

  // The gateway's lines go first.
  side: Side = if @spools[0].is_empty() { :settlement } else { :gateway }
  numbering = numberings[Int(side)]
  match verdict {
    :no_trail => @spools[Int(side)].take_block((edit held) => {
      leftovers[Int(side)].records.add(held.filled())
    })
    :explained => take_lines(
      edit @spools[Int(side)],
      numbering,
      line => rows.add_explained(difference, side, line),
    )
    :amounts_differ => take_lines(edit @spools[Int(side)], numbering, line => {
      rows.add_ambiguous(groups, :amounts_differ, side, line)
    })
    :differing => take_pair(edit @spools[0], edit @spools[1], numberings, (paid, settled) => {
      rows.add_differing(difference, paid, settled)
    })
  }
}

// Visits and drops the lines in the oldest block, and returns their size.
inline fn take_lines(edit spool: Spool, numbering: Numbering, visit: fn(Line)) -> Size {
  spool.take_block((edit held) => {
    var at = 0
    while at < held.size {
      visit(line_at(held, at, numbering))
      at += block.size_at(held.bytes, at)
    }
  })
}

// Like `take_lines`, for a trail that has just one line on each side.
inline fn take_pair(
  edit gateway: Spool,
  edit settlement: Spool,
  numberings: [Numbering; 2],
  visit: fn(Line, Line),
) -> Size {
  var settled_size = 0
  paid_size = gateway.take_block((edit paid) => {
    settled_size = settlement.take_block((edit settled) => {
      visit(line_at(paid, 0, numberings[0]), line_at(settled, 0, numberings[1]))
    })
  })

  paid_size + settled_size
}

inline fn line_at(held: Buffer, at: Size, numbering: Numbering) -> Line {
  from held

  fields = Record.at(held, at).fields(:by_amount)
  Line { fields, number: numbering.line_at(fields.place) }
}
