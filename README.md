# Payment Trail Reconciler

Matches a gateway's export with a settlement export, and explains the payments that don't match. It
sorts on disk, so the files can be far larger than memory.

    stet build -o tmp/reconcile
    tmp/reconcile sample/gateway.csv sample/settlement.csv --out tmp/results --window 24h --memory 256M

prints this, and writes the details to tmp/results:

    lines            gateway     settlement
    exact                  2              2
    probable               1              1
    ambiguous              1              2
    missing                1              1
    rejected               1              0

That window and memory are the defaults. It exits with 0 if every line matched exactly, with 1 if
some didn't, and with 2 if the run failed.

## The exports
Each is a CSV file or a pipe, with one payment on each line. Its header names these columns, in any
order and among any others.

| Column | Holds |
|-|-|
| `reference` | Any text. It may be empty |
| `merchant` | Any text, but not empty |
| `currency` | Three letters |
| `amount` | A whole number of cents, written as `19.99`, `250` or `-0.5` |
| `time` | An RFC 3339 time with its offset, such as `2027-01-04T09:00:00Z` |

## The rounds
Each round gets only what the one before left over. Two payments are *partners* if they're in
different files, have the same merchant, currency and amount, and are at most the window apart.

1. **Same reference.** Payments with the same reference, merchant, currency and amount are an
   **exact** match, whatever their times. If both files have the payment and either has it more than
   once, all the copies are **ambiguous**.
2. **Closest in time.** The leftovers are sorted by merchant, currency, amount and time. Two partners
   are a **probable** match if each is closer to the other than to any other partner. A tie matches
   nothing.
3. **Only one left.** Two payments with no partner left but each other are a **probable** match too.
   Any others that have partners left are **ambiguous**, in one group with those partners and theirs.
   A payment with no partner left is **missing** from the other file.

## The results
| File | Has a row for each |
|-|-|
| exact.csv, probable.csv | pair, with both line numbers |
| ambiguous.csv | payment, with its group's number, and `same_reference` or `close_in_time` as the reason |
| missing.csv | payment. `file` is the export that has it |
| rejected.csv | line that isn't a payment, with the reason and its text |
| totals.csv | currency, export and result, with its lines and cents. The five results add up to the `input` row |

Where `reference_in_other_file` is `yes` on a probable or missing payment, the other export has its
reference with another merchant, currency or amount. That's often the explanation.

totals.csv is written last, and the folder holds one whole run whenever it's there. The scratch files
are on the same disk, so allow about four times the exports' combined size. A pipe is copied there
before it's read.

## How it sorts
A sample of both exports divides the references into ranges, called buckets. Every core parses a part
of each export, and deals its payments into those buckets on disk. Each core then sorts and walks one
bucket at a time, and the cores take turns to write, so the rows come out in order. The leftovers are
dealt into buckets by merchant, currency and amount, for the other two rounds. A bucket that's too
large for memory is merge sorted on disk. src/rounds.stet is the place to start reading.

## What's proved, and what's tested
**Proved,** of the rules that decide each step of a walk along two sorted files of any length. They
see only three payments of each file, but their answers hold for the whole of it:
- The rule for rounds 1 and 3 pairs the two current payments exactly when each is the other's only
  candidate.
- The rule for round 2 pairs them exactly when they're partners, and neither has another that's as
  close.
- The rule for round 3 only calls a payment missing if no partner is left for it, provided that the
  two files have been walked in step.

Most exact matches don't go through the rule for round 1. A shortcut pairs two payments that agree
when the sort has shown that neither has a copy, and that shortcut is only tested.

**Checked on every run:** each currency's lines and cents in the results add back to those that were
read. If they didn't, the program would stop before it put any result in place.

**Only tested:** parsing, sorting, that the buckets and the walk bring the right payments to those
rules, where ambiguous groups begin and end, that each line lands in exactly one result, and that no
round overrides an earlier one. Whole runs are compared with a slow model, and byte for byte with the
plain version in src/plain.tests. They're also tried with a failing disk or a power cut at each write.

**Measured by hand,** on four cores of a noisy machine, with the default budget:

| Exports | Time | Memory |
|-|-|-|
| 10 million lines (760 MB) each, from `bench/month.py FOLDER` | 1.9 s, or 1.1 s at best | 40 MB |
| 100 million lines (7 GB) each | 56 s | 92 MB |

Memory stayed within a 32M budget with the longest lines, with every currency, and with millions of
payments of one amount. Payments that share one reference, or whose references agree for over 256
bytes, are in one bucket and get one core. So do leftovers of one merchant, currency and amount.
