#!/usr/bin/env python3
"""Runs the built program on shuffled exports that are larger than its memory budget, and whose
right results are known from how they were made."""
import collections
import csv
import filecmp
import os
import random
import subprocess
import time

CASES = 300_000
CROWD = 100_000  # This many more lines of each file share one merchant, amount and time.
START = 1_800_000_000

rng = random.Random(1)
files = {"gateway": [], "settlement": []}


def add(side, result, reference, case, cents, seconds):
    files[side].append((result, reference, case, cents, START + seconds))


def merchant(case):
    # Lines with and without quotes take different paths.
    return f'Shop "{case % 1000}", Ltd' if case % 2 == 0 else f"Shop {case % 1000}"


def currency(case):
    return ["USD", "EUR", "GBP"][case % 3]


# Each case has its own amount, so it can't pair with another.
for case in range(CASES):
    reference, cents = f"pay_{rng.getrandbits(64):016x}", (case + 1) * rng.choice([1, -1])
    kind = rng.choice(["exact"] * 5 + ["renamed", "copied", "tied", "late"])
    if kind == "exact":
        add("gateway", "exact", reference, case, cents, 0)
        add("settlement", "exact", reference, case, cents, 500_000)
    elif kind == "renamed":
        add("gateway", "probable", reference, case, cents, 0)
        add("settlement", "probable", reference.upper(), case, cents, 60)
        add("settlement", "missing", "", case, cents, -61)
    elif kind == "copied":
        for side in ["gateway", "gateway", "settlement"]:
            add(side, "ambiguous", reference, case, cents, rng.randrange(1000))
    elif kind == "tied":
        add("gateway", "ambiguous", reference, case, cents, 0)
        add("settlement", "ambiguous", "", case, cents, 60)
        add("settlement", "ambiguous", "", case, cents, -60)
    else:
        add("gateway", "missing", reference, case, cents, 0)
        add("settlement", "missing", "", case, cents, 86_401)

for side, lines in files.items():
    for _ in range(CROWD):
        add(side, "ambiguous", "", CASES, 0, 0)
    rng.shuffle(lines)
    with open(f"{side}.csv", "w", newline="") as file:
        writer = csv.writer(file)
        writer.writerow(["reference", "merchant", "currency", "amount", "time"])
        for _, reference, case, cents, seconds in lines:
            amount = f"{'-' if cents < 0 else ''}{abs(cents) // 100}.{abs(cents) % 100:02}"
            stamp = time.strftime("%Y-%m-%dT%H:%M:%SZ", time.gmtime(seconds))
            writer.writerow([reference, merchant(case), currency(case), amount, stamp])

for memory in ["32M", "1G"]:
    command = [os.environ["PROGRAM"], "gateway.csv", "settlement.csv", "-o", memory, "-m", memory]
    assert subprocess.run(command, stdout=subprocess.DEVNULL).returncode == 1

for name in os.listdir("1G"):
    assert filecmp.cmp(f"1G/{name}", f"32M/{name}", shallow=False), f"the budget changed {name}"


def rows(name):
    with open(f"32M/{name}.csv", newline="") as file:
        yield from csv.DictReader(file)


seen = {side: [0] * len(lines) for side, lines in files.items()}
case_of_group, group_of_case = {}, {}
for result in ["exact", "probable", "ambiguous", "missing"]:
    for row in rows(result):
        places = [(row["file"], "line")] if "file" in row else [(s, f"{s}_line") for s in files]
        for side, column in places:
            index = int(row[column]) - 2
            expected, _, case, cents, _ = files[side][index]
            seen[side][index] += 1
            assert (result, row["merchant"], int(row["cents"])) == (expected, merchant(case), cents)
            if "group" in row:
                assert case_of_group.setdefault(row["group"], case) == case, row
                assert group_of_case.setdefault(case, row["group"]) == row["group"], row

assert all(count == 1 for counts in seen.values() for count in counts), "a line is lost or doubled"
assert not list(rows("rejected"))

totals = collections.defaultdict(lambda: [0, 0])
for side, lines in files.items():
    for result, _, case, cents, _ in lines:
        for heading in ["input", result]:
            totals[currency(case), side, heading][0] += 1
            totals[currency(case), side, heading][1] += cents

assert totals == {
    (row["currency"], row["file"], row["result"]): [int(row["lines"]), int(row["cents"])]
    for row in rows("totals")
    if row["lines"] != "0"
}
