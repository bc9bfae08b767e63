# Notes

## Rules that must always hold
1. In a run that finishes, every line of both files, apart from the headers, lands in exactly one result.
2. In such a run, each currency's seven results add back to its input, to the cent.
3. A looser round never overrides an exact match, and no fee changes one.
4. A payment with two equally good partners is marked ambiguous, and never guessed at. Round 3 is judged
   once, among all its leftovers. A partner that it takes stops counting only in round 4.
5. A match is only exact or probable if the merchant, currency and amount agree, and no payment is
   called missing while a leftover that's within the window and in no trail could still be its partner.
6. A run stays within its memory budget however long a trail is. The budget never changes a result, or
   whether the run stops over `--max-rejected`.
7. A folder with a totals.csv holds one whole run, so a run that fails or is killed never leaves results
   that look complete and aren't. No run changes any folder but the one that it began in.
8. A trail is explained exactly when its difference is from zero to its allowance, to the cent.
9. A trail's lines are never parted, or matched with a stranger.
10. A run stops over `--max-rejected N` exactly when more than N lines are rejected, and its
    rejected.csv then lists every one. Otherwise the option changes no result or exit code.
11. A result has the permissions that it last had, whatever became of the runs in between.
12. `reference_in_other_file` is `yes` exactly when the other export has that reference, on a payment or
    on a rejected line that counts. A rejected line changes no match.

## Other rules
- Both parts of `--fee` need a digit on each side of any point, and may have leading zeros. The fixed
  part may end in extra zeros, as an amount may, but a fifth decimal of the percentage is refused even
  if it's 0.
- Each export's rows in a trail are in order of cents, then time, then line.
- In ambiguous.csv, the `same_reference` and `amounts_differ` groups come first, together in the order
  of exact.csv. A trail comes after any copies with its reference, merchant and currency, and has its
  gateway rows first.
- References and merchants are compared byte for byte, with their case and spaces. Currencies and the
  header's names ignore case.
- The window includes its ends, and applies in both directions, to the times as cut to microseconds.
- A time may also have a space for its T, or an offset such as +0100 or +01. A leap second counts as
  the second after it.
- Lines end with LF or CR LF, and the header is line 1. A blank line is rejected, and so is a NUL byte
  in a reference or a merchant.
- An amount's cents have to fit in 64 bits, and so do those of the fee's fixed part. Totals,
  differences and allowances have no limit.
- A rejected line counts toward its currency's totals if its cells, currency and amount could be read.
  Otherwise it's counted under an empty currency, with no cents.
- A line that's longer than 1/512 of the budget, or than 1 GiB, stops the run. It isn't rejected, since
  then the budget would change the results.
- An export whose size or modification time changes before it has all been read stops the run.
- `--max-rejected` may have leading zeros, which count toward its 18 digits and aren't printed.
- A run that can't read both exports to their ends, or can't write rejected.csv, reports that failure,
  even if it's also over `--max-rejected`.
- Two pipes are read side by side, so one program can feed both, in any order.
- Text and times are copied to the results as they were written.
- A run replaces the results in its folder. It refuses to start if that would replace an export, or if
  another run is using the folder. One that's killed leaves .partial files, which the next removes.
  One that fails or is killed as it replaces them may leave empty .permissions files, as one that stops
  does.
- A change to a result's mode, owner or group counts even if it's made during a run. A user who may not
  read a result, or give a file its group, may narrow its permissions, but never widens them.
- A run that's killed, or can't open any more files, may leave empty files named tmp-…, which stay.
  After a power cut they may not be empty.
- A disk's error is reported with the file that had it, or with the folder for a scratch file. The run
  may go on after one that can't affect its results.
- The summary is printed after the results are in place. If that fails, they stay, and the run exits
  with 2, or with 141 for a closed pipe. A failed check of the program's own work exits with 101.
