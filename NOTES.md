# Notes

## Open questions
SPEC.md is a brief, so these were decided here. The owner may want them otherwise.

- **What do the exports look like?** They're taken to be CSV with a header and one payment on each
  line. A cent is a hundredth in every currency, so a dinar amount that uses its third decimal place
  is rejected, and never rounded.
- **Is the same reference with another amount an exact match?** No. The merchant, currency and amount
  have to agree too. Otherwise both lines are leftovers, flagged as having their reference in the
  other file, and each may still become a probable match of another payment.
- **What makes two partners equally good?** By reference, all copies are, whatever their times. Among
  leftovers, the closer in time is better, and only an exact tie is equal.
- **What if a payment's closest partner is closer still to another?** It isn't given its second
  choice unless the two have no other partner left. If they do, they're all ambiguous.
- **Where does a line go that isn't a payment?** Into a fifth result, rejected, so that it's still
  accounted for.

## Rules that must always hold
1. Every line of both files, apart from the headers, lands in exactly one result.
2. Each currency's totals add back to the input, to the cent.
3. A looser round never overrides an exact match.
4. A payment with two equally good partners is marked ambiguous, and never guessed at.
5. Payments are only matched if their merchant, currency and amount agree, and none is called missing
   while an unmatched partner lies within the window.
6. A run stays within its memory budget, and the budget never changes the results.
7. A run that fails or is killed never leaves results that look complete and aren't.
