# Reviews

## 2027-01-07, at 230ec83
One bug. It needs two runs that overlap. I found no wrong match, total or exit code in a lone run.

### What I tried
- About 4,800 random pairs of exports, of up to 200,000 lines each, against a model of my own that
  follows README.md. They had ties, the window's ends, trails, 64-bit amounts, the years 1 to 2100,
  quotes, 256 columns and references that agree for 520 bytes. Each was run again with another budget,
  often on pipes or fewer cores, and with `--max-rejected` at and just under its count. All agreed.
- 420 runs on 2 million payments, with a signal, or a limit on file size or open files. None hung,
  panicked, or left a totals.csv beside another run's files.
- Odd times, amounts and options. Links, an export inside `--out`, one pipe as both exports, a full or
  closed output, and two runs in one folder. An export that was cut, extended, replaced or removed
  during the run, and the folder removed or moved.
- Memory and time on 10 million lines with one key, on 40 million blank lines, and on the longest lines
  mixed with every currency. The worst peak was 23M of 32M, and the slowest run took 15 s.

### Bug: if `--out` is moved during a run, it publishes or deletes the next run's files
A nightly job that does `mv out old` before it starts meets this when the last run is still going.

**Input,** in bash, where the pauses stand for long runs:

    reconcile <(sleep 2; cat sample/gateway.csv) sample/settlement.csv --out out & first=$!
    sleep 1; mv out old
    reconcile <(sleep 3; cat sample/gateway.csv) sample/settlement.csv --out out & second=$!
    wait $first; kill $second; wc -l out/*

**The right answer.** The first run finishes in the folder that it began in, or fails and leaves the
new one alone. README.md says that "the folder holds one whole run whenever [totals.csv is] there",
and rule 7 in NOTES.md rules out results that look complete and aren't.

**What it did.** The first run printed its usual summary and exited with 1, with no warning. `out` had
its totals.csv, which counts 17 lines, beside seven results with nothing but their headers. So
missing.csv said that no payment was missing. Its real rows were in old/*.partial.
- Without the `kill`, the second run later exits with 2 and removes totals.csv, so neither leaves a
  whole run.
- It needs no pipes. On the files from `bench/month.py FOLDER 2000000`, with the `mv` after 0.05 to
  0.2 s, four tries of six had a totals.csv beside cut results when the first run ended. One had
  629,646 of its 1,800,852 exact rows, and none of its 22,317 missing ones.
- **It also deletes finished results.** Give the first run `--max-rejected 0`, give the second the plain
  files, and don't kill it. The second writes all eight results and exits with 1. The first then
  deletes seven of them, and fails with `"out/rejected.csv.partial": no such file or folder`. The
  same happens if `--out` is a link that's pointed at a new folder. Without the option, it deletes the
  second run's totals.csv.

### For the owner to decide
Each of these follows README.md or NOTES.md, and each could hurt a user. I saw them all.
1. **A run that stops over `--max-rejected` deletes the last good results.** After a whole run on the
   samples, one with `--max-rejected 0` leaves only rejected.csv. The ticket says that it "writes no
   other result", and not that it removes any. This is the open question in NOTES.md.
2. **A placeholder counts as a reference.** Gateway payments of 60.00 and 40.00 with the reference
   `N/A`, or one space, and a settlement of 100.00 with the same, ten months earlier, are explained.
   The run exits with 0.
3. **An export that was cut short passes for a whole one.** If a pipe's program fails after the header,
   every payment is called missing, and the run exits with 1 even with `--max-rejected 0`. That's the
   misleading run which the ticket describes, by another road. A last line with no ending is accepted
   too. With `amount` as the last column, 100.75 cut to `100` is explained by `--fee 2.9%+0.30`, and the
   run exits with 0.
4. **Text inside a quoted cell that spans lines can be matched as a payment.** A three-line note, whose
   middle line was `b,m,USD,500,2027-01-04T09:00:00Z,x`, made an exact match for 500.00. The real
   payment was rejected, with its cents in no currency's totals. The run does exit with 1.
5. **A reference such as `=1+1` is copied to the results as it is,** so a spreadsheet may run it. Only
   NOTES.md warns of that, and not README.md.
6. **`1.234` dinars is rejected, and 100 yen is 10000 "cents".** An export with dinars can go over
   `--max-rejected` without being broken.

Not a bug, but puzzling: `--out new/.` is refused, with a message about "an invalid path" that names
neither the option nor the folder. `--out .` and `--out new/` work.
