#!/usr/bin/env python3
"""Runs the built program on shuffled exports that are larger than its memory budget, and whose
right results are known from how they were made."""
import collections
import csv
import os
import random
import time

from support.program import COLUMNS, FILES, run, same_files

CASES = 360_000
CROWD = 100_000  # This many more lines of each file share one merchant, amount and time.
TRAIL = 100_000  # And so many are in each of two long trails.
START = 1_800_000_000

rng = random.Random(1)
files = {"gateway": [], "settlement": []}


def add(side, result, reference, case, cents, seconds):
    files[side].append((result, reference, case, cents, START + seconds))


def merchant(case):
    # Lines with and without quotes take different paths.
    return f'Shop "{case % 1000}", Ltd' if case % 2 == 0 else f"Shop {case % 1000}"


def currency(case):
    return ["USD", "EUR", "GBP"][case % 3]


def allowed_on(cents):
    """The runs have a fee of 2.9%+0.30."""
    return -(-abs(cents) * 29 // 1000) + 30


differences = {}


def add_trail(result, reference, case, paid, settled):
    differences[case] = sum(paid) - sum(settled)
    for side, amounts in [("gateway", paid), ("settlement", settled)]:
        for cents in amounts:
            add(side, result, reference, case, cents, rng.randrange(500_000))


# Each case has its own amount, so it can't pair with another.
for case in range(CASES):
    reference, cents = f"pay_{rng.getrandbits(64):016x}", (case + 1) * rng.choice([1, -1])
    kind = rng.choice(["exact"] * 5 + ["renamed", "copied", "tied", "late", "net", "parts"])
    excess = rng.randrange(2)  # A trail is at the end of its allowance, or a cent past it.
    net = cents - allowed_on(cents) - excess
    if kind == "exact":
        add("gateway", "exact", reference, case, cents, 0)
        add("settlement", "exact", reference, case, cents, 500_000)
    elif kind == "renamed":
        add("gateway", "probable", reference, case, cents, 0)
        add("settlement", "probable", reference.upper(), case, cents, 60)
        add("settlement", "missing", "", case, cents, -61)
    elif kind == "copied":
        for side in ["gateway", "gateway", "settlement"]:
            add(side, "ambiguous", reference, case, cents, rng.randrange(1000))
    elif kind == "tied":
        add("gateway", "ambiguous", reference, case, cents, 0)
        add("settlement", "ambiguous", "", case, cents, 60)
        add("settlement", "ambiguous", "", case, cents, -60)
    elif kind == "net":
        add_trail(["explained", "differing"][excess], reference, case, [cents], [net])
    elif kind == "parts":
        parts = [net + 2 * CASES, -2 * CASES]
        add_trail(["explained", "ambiguous"][excess], reference, case, [cents], parts)
    else:
        add("gateway", "missing", reference, case, cents, 0)
        add("settlement", "missing", "", case, cents, 86_401)

# Their differences pass 64 bits.
for excess, result in enumerate(["explained", "ambiguous"]):
    paid = [rng.randrange(1 << 62, 1 << 63) for _ in range(TRAIL)]
    settled = [cents - allowed_on(cents) for cents in paid]
    settled[0] -= excess
    add_trail(result, "pay_8", CASES + 1 + excess, paid, settled)

for side, lines in files.items():
    for _ in range(CROWD):
        add(side, "ambiguous", "", CASES, 0, 0)
    rng.shuffle(lines)
    with open(f"{side}.csv", "w", newline="") as file:
        writer = csv.writer(file)
        writer.writerow(COLUMNS)
        for _, reference, case, cents, seconds in lines:
            amount = f"{'-' if cents < 0 else ''}{abs(cents) // 100}.{abs(cents) % 100:02}"
            stamp = time.strftime("%Y-%m-%dT%H:%M:%SZ", time.gmtime(seconds))
            writer.writerow([reference, merchant(case), currency(case), amount, stamp])

for memory in ["32M", "1G"]:
    ended = run("gateway.csv", "settlement.csv", memory, "-m", memory, "--fee", "2.9%+0.30")
    assert ended.exit_code == 1, ended

assert sorted(os.listdir("1G")) == same_files("1G", "32M") == FILES, "the budget changed a result"


def rows(name):
    with open(f"32M/{name}.csv", newline="") as file:
        yield from csv.DictReader(file)


seen = {side: [0] * len(lines) for side, lines in files.items()}
case_of_group, group_of_case = {}, {}
for result in ["exact", "explained", "differing", "probable", "ambiguous", "missing"]:
    for row in rows(result):
        places = [(row["file"], "line")] if "file" in row else [(s, f"{s}_line") for s in files]
        for side, column in places:
            index = int(row[column]) - 2
            expected, _, case, cents, _ = files[side][index]
            seen[side][index] += 1
            found = int(row["cents" if "cents" in row else f"{side}_cents"])
            assert (result, row["merchant"], found) == (expected, merchant(case), cents)
            if "difference_cents" in row:
                assert int(row["difference_cents"]) == differences[case], row
            if "group" in row:
                assert case_of_group.setdefault(row["group"], case) == case, row
                assert group_of_case.setdefault(case, row["group"]) == row["group"], row

assert all(count == 1 for counts in seen.values() for count in counts), "a line is lost or doubled"
assert not list(rows("rejected"))

order = [(row["reference"], row["merchant"], row["file"]) for row in rows("explained")]
assert order == sorted(order), "a trail's rows are together, gateway first"

totals = collections.defaultdict(lambda: [0, 0])
for side, lines in files.items():
    for result, _, case, cents, _ in lines:
        for heading in ["input", result]:
            totals[currency(case), side, heading][0] += 1
            totals[currency(case), side, heading][1] += cents

assert totals == {
    (row["currency"], row["file"], row["result"]): [int(row["lines"]), int(row["cents"])]
    for row in rows("totals")
    if row["lines"] != "0"
}
