# Payment Trail Reconciler

This command is for support engineers at a payment gateway who have two exports that ought to describe
the same payments: the gateway's own, and a settlement export. It matches the two, and explains the
payments that don't match. It sorts on disk, so the exports can be far larger than memory.

## Running it
From the project's top folder, build the program and run it on the samples:

    stet build -o tmp/reconcile
    tmp/reconcile sample/gateway.csv sample/settlement.csv --out tmp/results

It prints how many of each export's lines went to each result:

    lines            gateway     settlement
    exact                  2              2
    explained              1              2
    differing              1              1
    probable               1              1
    ambiguous              1              2
    missing                1              1
    rejected               1              0

Each result is a CSV file in tmp/results. **Open missing.csv first,** since it lists the payments that
only one export has:

    file,merchant,currency,cents,line,time,reference,reference_in_other_file
    settlement,Acme,CAD,4200,10,2027-01-06T02:00:00Z,pay_008,yes
    gateway,Acme,USD,4200,9,2027-01-04T16:00:00Z,pay_008,yes

Here the `yes` says that both exports have pay_008, and the rows show that they disagree on its
currency. If any lines were rejected, look at rejected.csv next, because a line that couldn't be read
makes its partner look missing. Then go through differing.csv, ambiguous.csv and probable.csv. The
payments in exact.csv and explained.csv are accounted for.

The run exits with 0 if every line is exact or explained. It exits with 1 if some aren't, as in the
samples, and with 2 if it failed or was over `--max-rejected`. Read the [limits](#limits) before you
rely on a result.

| Option | Default | What it sets |
|-|-|-|
| `--out FOLDER` | It's required | The folder for the results and the scratch files |
| `--window DURATION` | `24h` | How far apart in time a probable match may be |
| `--fee FEE` | `0` | The most that may be kept from each gateway line |
| `--max-rejected N` | No limit | How many lines may be rejected before the run stops |
| `--memory SIZE` | `256M` | The memory budget, which is at least `32M` |

## The exports
Each export is a CSV file or a pipe, with one payment on each line. Its header names these columns, in any
order and among any others. One file or pipe can't be both, under any names or links: that exits with
2, and changes nothing.

| Column | Holds |
|-|-|
| `reference` | Any text. It may be empty |
| `merchant` | Any text, but not empty |
| `currency` | Three letters |
| `amount` | A whole number of cents, written as `19.99`, `250` or `-0.5` |
| `time` | An RFC 3339 time with its offset, such as `2027-01-04T09:00:00Z` |

## The rounds
Payments are matched in four rounds, and each round gets only what the one before left over. Two
payments are *partners* if they're in different files, have the same merchant, currency and amount, and
are at most the window apart.

1. **Same reference.** Payments with the same reference, merchant, currency and amount are an
   **exact** match, whatever their times. If both files have the payment and either has it more than
   once, all the copies are **ambiguous**. Copies that only one file has are left over.
2. **Trails.** Leftovers with the same reference, merchant and currency are a *trail*, whatever their
   times, if both files have at least one and the reference isn't empty. Its *difference* is its
   gateway cents minus its settlement cents. All its lines are **explained** if that's from zero to
   its allowance. Otherwise they're **differing** if each file has just one, or else **ambiguous**.
3. **Closest in time.** The other leftovers are sorted by merchant, currency, amount and time. Two
   partners are a **probable** match if each is closer to the other than to any other partner. A tie
   matches nothing, and gaps that differ by a microsecond or less are a tie. This round is judged once,
   among all its leftovers, so a partner counts toward a tie even if it's matched with a closer payment.
4. **Only one left.** Only now do the partners that round 3 took stop counting. Two payments with no
   partner left but each other are a **probable** match too. Any others that have partners left are
   **ambiguous**, in one group with those partners and theirs. A payment with no partner left is
   **missing** from the other file.

## The fee
`--fee` is the most that may be kept from each gateway line: `2.9%+0.30`, `2.9%` or `0.30`. The
percentage is from 0 to 100, with at most four decimals. The fixed part is written like an amount, and
applies in every currency. Neither has a sign.

A gateway line allows that percentage of its cents, ignoring their sign and rounded up to a whole
cent, plus the fixed part. A trail's *allowance* is the sum for its gateway lines. A currency's fees
are its explained gateway cents minus its explained settlement cents, in totals.csv.

## Too many rejected lines
`--max-rejected N` tells a broken export from unpaid money. N is the most lines that may be rejected,
in both exports together and for any reason. It's one to 18 digits, and may be 0. There's no limit
without it, and a run that's within the limit is the same as one without it.

With more, the run reads both exports to their ends, and stops before it matches anything. It prints
no summary, and exits with 2 after this line on standard error:

    reconcile: rejected 1 gateway and 2 settlement lines, over --max-rejected 2; see rejected.csv

It writes the same rejected.csv as it would without the option, and no other result. **An earlier
run's results are removed from the folder,** so that they can't be taken for this one's. Each leaves an
empty file, such as exact.csv.permissions, from which the next whole run takes its permissions. That
run removes them.

## The results
| File | Has a row for each |
|-|-|
| exact.csv, probable.csv | pair, with both line numbers |
| explained.csv | payment, with its trail's difference. A trail's rows are together, gateway first |
| differing.csv | pair, with its difference and both amounts |
| ambiguous.csv | payment, with its group's number, and `same_reference`, `amounts_differ` or `close_in_time` as the reason |
| missing.csv | payment. `file` is the export that has it |
| rejected.csv | line that isn't a payment, with the reason and its text |
| totals.csv | currency, export and result, with its lines and cents. The seven results add up to the `input` row |

`reference_in_other_file` is `yes` exactly when the other export has the payment's reference, on a
payment or on a rejected line. An empty reference doesn't count, and nor does a line that's rejected as
`blank_line`, `bad_quotes` or `wrong_cell_count`. So on a probable or missing payment, `yes` means that
the reference is there with another merchant or currency, on a line that round 1 settled, or in
rejected.csv. That's often the explanation.

totals.csv is written last, and the folder holds one whole run whenever it's there. A run stays in the
folder that it began in, even if that's moved or a link to it is repointed.

## Limits
- **A placeholder counts as a reference,** even if it's `N/A` or a space. Unrelated payments that share
  one can be matched, or explained as a trail, however far apart they are.
- **A repeated line counts twice in a trail.** A settlement of 50.00 that was exported twice explains a
  payment of 100.00.
- **An export that's cut short, or has only its header, passes for a whole one.** The payments that it
  lacks are called missing, even with `--max-rejected 0`. If it ends partway through an amount in the
  last column, the digits that are left are taken for the amount.
- **Each line of a quoted cell that spans lines is judged by itself.** The real payment is rejected, and
  a line of the cell that looks like a payment can match.
- **Nothing is escaped for a spreadsheet,** which may run a reference such as `=1+1`. Import the results
  as text.
- **A cent is a hundredth in every currency.** So 100 yen is 10000 cents, and 1.234 dinars is rejected,
  and never rounded.
- **A run that fails can leave the last whole run's results,** with their totals.csv. Nothing in the
  folder says that they're old, so check the exit code.
- **The disk can need five times the exports' combined size,** even with no trails, and about 60 bytes
  more for each rejected line. The scratch files go in the `--out` folder, and a pipe is copied there
  before it's read.

## What's proved, and what's only tested
The compiler proves some rules for every input. The proofs cover what happens in memory, and the order
in which the results are put in place. They don't cover the trips to the disk, or rule out a crash.

**These are proved:**
- **Reading a line.** A line is accepted exactly when it's a payment, and its cells, cents and time are
  read correctly. A time means what Stet's standard library says that it does.
- **Sorting in memory** loses no payment, repeats none and changes none. It brings together those with
  the same merchant, currency and amount, and in round 1 the same reference, in order of time.
- **Round 1** pairs two payments exactly when each is the other's only copy in the other file. Any
  other payment with a copy there is ambiguous. So no exact match is left over for a looser round.
- **Round 2.** A trail's difference and allowance are exact, however long it is. It's only called
  explained if the difference is from zero to the allowance, and only differing or ambiguous if it
  isn't. None of its lines goes on to a later round. That it has the right lines is checked on every
  run.
- **Round 3** pairs two partners exactly when neither has another that's as close, to within a
  microsecond. So it never breaks a tie, even between times with nanoseconds. It leaves the rest for
  round 4.
- **Round 4** pairs two payments exactly when each is the other's only partner left. Any other payment
  with a partner left is ambiguous, and one with none is missing.
- **One place each.** Rounds 1, 3 and 4 send each payment that they're given to just one result, or on
  to the next round.
- **Writing.** A number is written as its decimal digits, and a time that was stored as a number gets
  its own text back.
- **Replacing the results.** A run that finishes first checks its totals, syncs its new files and
  removes the old totals.csv. It then replaces the seven results, and puts totals.csv in place last.
- **`--max-rejected`.** The check refuses exactly when the two counts that it's given add up to more
  than the limit, and nothing is matched until it has passed. A rejected.csv that's put in place by
  itself has been synced, the seven other files of any earlier run have gone, and no totals.csv
  follows. The counts, and that a run which stops leaves every rejected line in that file, are only
  tested.
- **One folder.** A run opens just one folder to change, and creates, renames and removes files only
  through that, and never by a path.

Those proofs leave two gaps:
- The program divides the payments into portions, keeping together those that could match. Rounds 1, 3
  and 4 are proved for a portion that fits in memory, and that came back from the disk as it was
  written. A larger one, as when millions of payments share a reference, goes through the same rules a
  piece at a time. It's only tested that the pieces join up.
- The last three proofs are about one run. It's only tested that a second is kept out of its folder.

**These are checked on every run,** which stops before it puts any result in place if one fails:
- Each currency's lines and cents in the rows that were made add back to those that were read.
- Each payment that was read got just one row, as far as a 64-bit checksum can tell. So no later round
  has been given a payment that an earlier one settled.
- Payments that could match are in the same portion, so they're compared.
- Payments that are sorted on disk come back in order.
- A trail's lines share their reference, merchant and currency, and none comes after the trail has
  been judged. So a trail is never parted, and never takes in a stranger.

The first two count a line when it's parsed, and a row when it's made. So they wouldn't notice a line
that was never read, or a row that was lost on the way to its file. A run that stops over
`--max-rejected` matches nothing, and makes none of these checks.

**These are only tested:**
- **The input.** Tests cover reading the options and the header, copying a pipe, cutting an export
  into lines and numbering them, and the reason that's given for rejecting one.
- **The steps between the rounds.** Tests cover which payments go to round 1, that the rounds run in
  order and get the window and fee that were asked for, handing leftovers on, holding a trail's lines,
  and storing and sorting payments on disk.
- **The output.** Tests cover which values go in a row's cells and how they're quoted, where ambiguous
  groups begin and end and how they're numbered, `reference_in_other_file`, writing a difference of
  over 64 bits, and that each row reaches its file. They also cover adding up, checking and writing
  the totals, the summary and the exit code.
- Results keep their permissions.
- The memory budget doesn't change the results, and nor does a `--max-rejected` that isn't exceeded.
- **A run stays within its memory budget.** Nothing enforces that during a run. It's proved that the
  cores' shares fit in a third of the budget, but not that the cores keep to them. The real peak is
  measured on eleven hostile kinds of export, with the work shared two, five and eight ways.

Whole runs are compared with a slow model of the rounds, and byte for byte with a plain version of the
program. They're also tried with a failing disk or a power cut at each write. Scripts run the built
program on large exports and on pipes, move its folder, give it one file as both exports, and fail its
system calls.

## Speed and memory
These were measured by hand, on four cores of a noisy machine. All but the last had the default budget.

| Exports | Time | Memory |
|-|-|-|
| 10 million lines (760 MB) each, from `bench/month.py FOLDER` | 2.3 s | 35 MB |
| The same, with nearly every payment settled less a fee | 4 s | 46 MB |
| 100 million lines (7.6 GB) each, made of ten copies of the first with new references | 53 s | 97 MB |
| One trail of 60 million lines (1.9 GB), with a budget of 32M | 50 s | 13 MB |

A budget of 32M gets two cores, and each further 16M gets another, up to eight. The closest that a
hostile input has come to its budget is a little over nine tenths of it. Payments that share one
reference, or whose references agree for over 256 bytes, get only one core. So do leftovers of one
merchant, currency and amount. Once a line of over 1/2048 of the budget has been read, the rest of the
run gets fewer than eight cores, or about two at the limit.

## For programmers
A sample of both exports divides the references into ranges, which the code calls *buckets*. Every core
parses a part of each export, and deals its payments into those buckets on disk. Each core then sorts
one bucket at a time, and *walks* along both exports' payments in it for rounds 1 and 2. The leftovers
are dealt into buckets by merchant, currency and amount, which are walked for rounds 3 and 4. A core's
share of the work is a *lane*, and the lanes take turns to write, so the rows come out in order. A
bucket that's too large for memory is merge sorted on disk.

| To follow | Start in src/ with |
|-|-|
| A whole run | rounds.stet |
| Reading the exports | intake.stet |
| Rounds 1, 3 and 4 | pairing.stet and walk.stet |
| Round 2 | balances.stet and trails.stet |
| `reference_in_other_file` | other_file.stet |
| Putting the results in place | results.stet |

NOTES.md has the rules that must always hold. The proofs' spec functions, most of which are in
src/proofs, the slow model in src/model.tests and the plain version in src/plain.tests look like the
code that they check on purpose. Keep them apart from it, and from each other.

Run `stet test` after an edit. A change has to pass `stet prove --thorough`, and then
`stet test --thorough --scripts`. The scripts in slow/ are run by hand, and check the memory budget on
exports of 1 GB and more, and on the longest lines that don't cost the run a core.
