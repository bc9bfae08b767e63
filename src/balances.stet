// The rule that judges a trail. It only needs running sums, so a million lines take no more memory
// than two.
import ./fees { Fee }
import ./payment { Side }

// Leftovers that only one export has are no trail.
pub type Verdict = no_trail | explained | differing | amounts_differ

// The cents of each export's lines, for proofs.
pub spec data Amounts { gateway: List<Int>, settlement: List<Int> }

pub spec fn Amounts.difference(self) -> Int { @gateway.sum() - @settlement.sum() }

pub spec fn Amounts.allowance(self, fee: Fee) -> Int {
  @gateway.sum(cents => fee.allowed_on(cents))
}

pub spec fn Amounts.with_line(self, side: Side, cents: Int) -> Amounts {
  if side == :gateway {
    Amounts { ..self, gateway: @gateway + [cents] }
  } else {
    Amounts { ..self, settlement: @settlement + [cents] }
  }
}

pub spec fn Amounts.deserve(self, verdict: Verdict, fee: Fee) -> Bool {
  is_trail = @gateway.size > 0 and @settlement.size > 0
  is_covered = 0 <= @difference() <= @allowance(fee)
  is_pair = @gateway.size == 1 and @settlement.size == 1
  match verdict {
    :no_trail => not is_trail
    :explained => is_trail and is_covered
    :differing => is_pair and not is_covered
    :amounts_differ => is_trail and not is_pair and not is_covered
  }
}

// Each line adds less than 2^64 to a sum, so no file is long enough to overflow one.
pub type Balance {
  pub readonly fee: Fee,
  pub readonly difference: i128 = 0,
  allowance: i128 = 0,
  gateway_lines: Int = 0,
  settlement_lines: Int = 0,
  pub readonly amounts: ProofOnly<Amounts> = proof_only(Amounts { gateway: [], settlement: [] }),
}
  claim @difference == @amounts.difference() and @allowance == @amounts.allowance(@fee)
  claim @gateway_lines == @amounts.gateway.size and @settlement_lines == @amounts.settlement.size

pub inline fn Balance.new(fee: Fee) -> Balance {
  claim result.fee == fee and result.amounts == Amounts { gateway: [], settlement: [] }

  Balance { fee }
}

pub inline fn Balance.add(edit self, side: Side, cents: Int) {
  claim @fee == old @fee and @amounts == (old @amounts).with_line(side, cents)

  if side == :gateway {
    @gateway_lines += 1
    @difference += cents
    @allowance += @fee.allowance(cents)
  } else {
    @settlement_lines += 1
    @difference -= cents
  }

  @amounts = proof_only(@amounts.with_line(side, cents))
}

pub inline fn Balance.verdict(self) -> Verdict {
  claim @amounts.deserve(result, @fee)

  // Being paid too much is never put down to a fee, and without one, nor is being a cent short.
  claim if result == :explained { @amounts.settlement.sum() <= @amounts.gateway.sum() }
  claim if result == :explained and @fee == Fee {} {
    @amounts.settlement.sum() == @amounts.gateway.sum()
  }

  if @gateway_lines == 0 or @settlement_lines == 0 {
    :no_trail
  } else if 0 <= @difference <= @allowance {
    :explained
  } else if @gateway_lines == 1 and @settlement_lines == 1 {
    :differing
  } else {
    :amounts_differ
  }
}
