# Notes

## Open questions
SPEC.md is a brief, so these were decided here. The owner may want them otherwise.

- **What do the exports look like?** They're taken to be CSV with a header and one payment on each
  line. A cent is a hundredth in every currency, so a dinar amount that uses its third decimal place
  is rejected, and never rounded.
- **Is the same reference with another amount an exact match?** No. The merchant, currency and amount
  have to agree too. Otherwise both lines are leftovers, flagged as having their reference in the
  other file, and each may still become a probable match of another payment.
- **What makes two partners equally good?** By reference, all copies are, whatever their times. Among
  leftovers, the closer in time is better. Times are cut to microseconds, so gaps that differ by just
  one may have been equal, and are a tie.
- **Does a tie stand once one of the partners is matched with a closer payment?** No. If a gateway
  payment at 12:10 has partners at 12:00 and 12:20, and one at 12:21 takes the second, it's a probable
  match of the first. If both are taken, it's missing. Read strictly, SPEC.md would have it ambiguous.
- **What if a payment's closest partner is closer still to another?** It isn't given its second
  choice unless the two have no other partner left. If they do, they're all ambiguous.
- **Where does a line go that isn't a payment?** Into a fifth result, rejected, so that it's still
  accounted for.

## Rules that must always hold
1. Every line of both files, apart from the headers, lands in exactly one result.
2. Each currency's totals add back to the input, to the cent.
3. A looser round never overrides an exact match.
4. A payment with two equally good partners is marked ambiguous, and never guessed at.
5. Payments are only matched if their merchant, currency and amount agree, and none is called missing
   while a leftover within the window could still be its partner.
6. A run stays within its memory budget, and the budget never changes the results.
7. A run that fails or is killed never leaves results that look complete and aren't.

## Other rules
- References and merchants are compared byte for byte, with their case and spaces. Currencies and the
  header's names ignore case.
- Copies of a payment that only one file has are leftovers. Copies that are ambiguous by reference
  aren't, so they're nobody's partner in a later round.
- The window includes its ends, and applies in both directions, to the times as cut to microseconds.
- A time may also have a space for its T, or an offset such as +0100 or +01. A leap second counts as
  the second after it.
- Lines end with LF or CR LF, and the header is line 1. A quoted cell can't span lines, so each line
  of such a row is judged by itself. A blank line is rejected, and so is a NUL byte in a reference or
  a merchant.
- An amount's cents have to fit in 64 bits. Totals have no limit.
- A rejected line counts toward its currency's totals if its cells, currency and amount could be read.
  Otherwise it's counted under an empty currency, with no cents.
- The budget is at least 32M. A line that's longer than 1/512 of it, or than 1 GiB, stops the run. It
  isn't rejected, since then the budget would change the results.
- An export whose size or modification time changes before it has all been read stops the run.
- Two pipes are read side by side, so one program can feed both, in any order.
- Text and times are copied to the results as they were written. Nothing is escaped for a spreadsheet,
  so import the files as text.
- A run replaces the results in its folder. It refuses to start if that would replace an export, or if
  another run is using the folder. One that's killed leaves .partial files, which the next removes.
  Results keep their permissions.
- A run that's killed, or can't open any more files, may leave empty files named tmp-…, which stay.
- The summary is printed after the results are in place. If that fails, they stay, and the run exits
  with 2, or with 141 for a closed pipe. A failed check of the program's own work exits with 101.
