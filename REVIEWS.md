# Reviews

## 2027-01-07, at 230ec83
One bug. It needs two runs that overlap. I found no wrong match, total or exit code in a lone run.

### What I tried
- About 4,800 random pairs of exports, of up to 200,000 lines each, against a model of my own that
  follows README.md. They had ties, the window's ends, trails, 64-bit amounts, the years 1 to 2100,
  quotes, 256 columns and references that agree for 520 bytes. Each was run again with another budget,
  often on pipes or fewer cores, and with `--max-rejected` at and just under its count. All agreed.
- 420 runs on 2 million payments, with a signal, or a limit on file size or open files. None hung,
  panicked, or left a totals.csv beside another run's files.
- Odd times, amounts and options. Links, an export inside `--out`, one pipe as both exports, a full or
  closed output, and two runs in one folder. An export that was cut, extended, replaced or removed
  during the run, and the folder removed or moved.
- Memory and time on 10 million lines with one key, on 40 million blank lines, and on the longest lines
  mixed with every currency. The worst peak was 23M of 32M, and the slowest run took 15 s.

### Bug: if `--out` is moved during a run, it publishes or deletes the next run's files
A nightly job that does `mv out old` before it starts meets this when the last run is still going.

**Input,** in bash, where the pauses stand for long runs:

    reconcile <(sleep 2; cat sample/gateway.csv) sample/settlement.csv --out out & first=$!
    sleep 1; mv out old
    reconcile <(sleep 3; cat sample/gateway.csv) sample/settlement.csv --out out & second=$!
    wait $first; kill $second; wc -l out/*

**The right answer.** The first run finishes in the folder that it began in, or fails and leaves the
new one alone. README.md says that "the folder holds one whole run whenever [totals.csv is] there",
and rule 7 in NOTES.md rules out results that look complete and aren't.

**What it did.** The first run printed its usual summary and exited with 1, with no warning. `out` had
its totals.csv, which counts 17 lines, beside seven results with nothing but their headers. So
missing.csv said that no payment was missing. Its real rows were in old/*.partial.
- Without the `kill`, the second run later exits with 2 and removes totals.csv, so neither leaves a
  whole run.
- It needs no pipes. On the files from `bench/month.py FOLDER 2000000`, with the `mv` after 0.05 to
  0.2 s, four tries of six had a totals.csv beside cut results when the first run ended. One had
  629,646 of its 1,800,852 exact rows, and none of its 22,317 missing ones.
- **It also deletes finished results.** Give the first run `--max-rejected 0`, give the second the plain
  files, and don't kill it. The second writes all eight results and exits with 1. The first then
  deletes seven of them, and fails with `"out/rejected.csv.partial": no such file or folder`. The
  same happens if `--out` is a link that's pointed at a new folder. Without the option, it deletes the
  second run's totals.csv.

### For the owner to decide
Each of these follows README.md or NOTES.md, and each could hurt a user. I saw them all.
1. **A run that stops over `--max-rejected` deletes the last good results.** After a whole run on the
   samples, one with `--max-rejected 0` leaves only rejected.csv. The ticket says that it "writes no
   other result", and not that it removes any. This is the open question in NOTES.md.
2. **A placeholder counts as a reference.** Gateway payments of 60.00 and 40.00 with the reference
   `N/A`, or one space, and a settlement of 100.00 with the same, ten months earlier, are explained.
   The run exits with 0.
3. **An export that was cut short passes for a whole one.** If a pipe's program fails after the header,
   every payment is called missing, and the run exits with 1 even with `--max-rejected 0`. That's the
   misleading run which the ticket describes, by another road. A last line with no ending is accepted
   too. With `amount` as the last column, 100.75 cut to `100` is explained by `--fee 2.9%+0.30`, and the
   run exits with 0.
4. **Text inside a quoted cell that spans lines can be matched as a payment.** A three-line note, whose
   middle line was `b,m,USD,500,2027-01-04T09:00:00Z,x`, made an exact match for 500.00. The real
   payment was rejected, with its cents in no currency's totals. The run does exit with 1.
5. **A reference such as `=1+1` is copied to the results as it is,** so a spreadsheet may run it. Only
   NOTES.md warns of that, and not README.md.
6. **`1.234` dinars is rejected, and 100 yen is 10000 "cents".** An export with dinars can go over
   `--max-rejected` without being broken.

Not a bug, but puzzling: `--out new/.` is refused, with a message about "an invalid path" that names
neither the option nor the folder. `--out .` and `--out new/` work.

## 2027-01-07, at 35f6c24
Three more bugs, none of which loses a line or a cent. The code is as it was for the review above, so
its bug is still open.

### What I tried
- 400 random pairs of exports, against a new model, checking each row's cells against its line. The
  names were made of bytes that aren't UTF-8, control characters, quotes, commas and CRs, and agreed
  for up to 505 bytes. Amounts were at the edges of 32 bits, and files were sorted, reversed or
  shuffled. All agreed. The model's round 3 is the proved one, so it doesn't see bug 2.
- Two exports of 5.1 GB and 105 million lines, built from a known answer, with a budget of 32M. The
  counts were right, in 93 s and 18 MB. Ten skewed loads gave the same bytes with 32M, 256M, 8G and pipes.
- About 500 runs in which strace failed a system call, as with a full disk or a failed read, sync,
  close or rename. No error left false results. One kind panicked, which is bug 3.
- Pipes that were silent for 11 minutes, a run that was suspended for minutes, a named pipe with no
  writer, `/dev/stdin`, odd paths, every form of each option, and results that are links.
- What a run leaves for the next one, after it finishes, fails, stops or is killed.

### Bug 1: after a stop over `--max-rejected`, private results become readable by everyone
**Input,** with a umask of 022:

    run() { reconcile sample/gateway.csv sample/settlement.csv --out out "$@"; }
    run; chmod 600 out/*
    run --max-rejected 0
    run; ls -l out

**The right answer.** All eight files still have mode 600, as they do without the middle run. NOTES.md
says that "Results keep their permissions".

**What it did.** Only rejected.csv has 600. The other seven have 644, with no warning. So one broken
export in a nightly job opens every later night's payments to anyone who can reach the folder. A run
that's killed while it puts its results in place does the same to totals.csv. This bears on the open
question in NOTES.md.

### Bug 2: a partner that's been taken still makes a tie, if there's also a distant one
**Input.** Payments with no reference and the same merchant, currency and amount, on one day, with the
default window. The gateway's are at 12:10 and 12:21, and the settlement's at 12:00, 12:20 and 20:00.

**The right answer.** 12:21 takes 12:20. Then 12:10 and 12:00 are a probable match, and 20:00 is
missing. Rule 4 in NOTES.md and round 3 in README.md say that "A partner that's matched with a closer
payment no longer counts toward a tie", in the words of the owner's ticket on trails. The program
gives that answer if 12:21 and 12:20 are left out.

**What it did.** It matched 12:21 with 12:20, and called the other three ambiguous, though 12:10's
partners are 10 minutes and nearly 8 hours away. missing.csv has no rows.

The documents disagree here. README.md's proved part describes what the program does, and NOTES.md's
rule on a "second choice" would too, if a partner that's just as close counts as one. So the owner may
prefer to change the words.

### Bug 3: if the disk fails to give a draft's size, the run panics or blames an export
I only saw this with an injected error, of the kind that a network disk can give.

**Input:**

    awk 'BEGIN { print "reference,merchant,currency,amount,time"; for (i = 0; i < 1000000; i++)
      print (i % 2 ? "N/A" : "p" i) ",m,USD," i ",2027-01-04T09:00:00Z" }' | tee g.csv > s.csv
    for n in 20 40 60 80; do
      strace -f -o /dev/null -P $PWD/out/exact.csv.partial -e inject=newfstatat:error=EIO:when=$n \
        reconcile g.csv s.csv --out out
    done

**The right answer.** It finishes, or exits with 2 and reports the disk's error. NOTES.md keeps 101 for
a failed check of the program's own work.

**What it did.** Eight runs of twelve exited with 101, after `Panic at src/main.stet:111 "a lane only
gives up after another has failed"`. The others exited with 2 and said `"s.csv": it was stopped`, or
the same of `"out"`. None gave the error. The earlier results were left whole.

### For the owner to decide
These go on from the list above. I saw them all.

7. **One file given as both exports exits with 0,** with every line exact, even by way of a link such
   as latest.csv. So do two exports that have only their headers. A nightly job sees nothing wrong.
8. **A repeated line can explain a shortfall.** A gateway payment of 100.00, and a settlement line of
   50.00 with its reference that's there twice, byte for byte, are explained. The run exits with 0.
9. **`reference_in_other_file` says `no` if the reference is on a rejected line.** A payment whose
   settlement has a bad time is called missing, or is a probable match for a stranger, and its row says
   that the other export lacks its reference.
10. **A run that fails leaves the last run's results, with their totals.csv,** though one that's over
    `--max-rejected` removes them. Both exit with 2. So after a bad header, the folder has a whole run
    and a rejected.csv, and nothing in it says that they're yesterday's.
11. **The disk can need more than README.md's "about four times".** Short lines that were all
    leftovers of one merchant and amount took 4.7 times the exports' size, with no trails.
