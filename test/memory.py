#!/usr/bin/env python3
"""Checks the built program's peak memory against its budget, on the exports that strain it most.
Each is larger than the budget. `memory.py SCALE` makes them that many times larger."""
import itertools
import multiprocessing
import os
import random
import shutil
import string
import subprocess
import sys

MB = 1 << 20

# These are the least budgets that get two, five and eight lanes, so each lane has the least room.
BUDGETS = [32, 80, 128]

HEADER = "reference,merchant,currency,amount,time\n"
NOON = "2027-01-05T12:00:00Z"
CURRENCIES = ["".join(each) for each in itertools.product(string.ascii_uppercase, repeat=3)]


def every_currency(side, rng, line_bytes):
    """Nearly all of these are left over, and they're spread over every bucket."""
    for currency in CURRENCIES:
        for _ in range(2):
            yield f"{rng.getrandbits(24):x}@,m,{currency},{rng.randrange(9999)},{NOON}\n"


def crowds(side, rng, line_bytes):
    """Every lane gets buckets that it has to sort on disk, by reference and then by amount."""
    for index, currency in enumerate(CURRENCIES):
        crowd, stamp = index % 16, f"2027-01-05T12:{rng.randrange(60):02}:00Z"
        yield f"{crowd:x},m,{currency},1,{stamp}\n"
        yield f"{rng.getrandbits(24):x}@,m,USD,{crowd},{stamp}\n"
        yield f"{index:x}-@,m,{currency},1,{stamp}\n"


def one_payment(side, rng, line_bytes):
    for _ in range(20_000):
        yield f"{rng.choice(['r', ''])},m,USD,1,2027-01-05T12:{rng.randrange(60):02}:00Z\n"


def longest_lines(side, rng, line_bytes):
    for index in range(8):
        line = f"@{index}{side * (index % 2)},m,USD,{index % 4},{NOON}\n"
        yield rng.choice("pq") * (line_bytes - len(line) - 8) + line


def rejected_lines(side, rng, line_bytes):
    """A blank line's row is 25 times its size, and a quote is doubled."""
    yield "\n" * 20_000
    for _ in range(8):
        yield '"' * (line_bytes - 2) + "x\n"


LOADS = [every_currency, crowds, one_payment, longest_lines, rejected_lines]


def write_exports(load, line_bytes, export_bytes):
    """Repeats a block of lines, with a new number for each @. Returns each export's line count."""
    counts = []
    for side, name in enumerate(["gateway", "settlement"]):
        block = "".join(load(side, random.Random(side), line_bytes)).encode()
        repeats = export_bytes // len(block) + 1
        with open(name, "wb") as file:
            file.write(HEADER.encode())
            for number in range(repeats):
                file.write(block.replace(b"@", b"%x_" % number))
        counts.append(repeats * block.count(b"\n"))
    return counts


def run(budget, is_piped):
    """Returns the peak in bytes, and each export's line count."""
    source = subprocess.Popen(["cat", "gateway"], stdout=subprocess.PIPE) if is_piped else None
    gateway = "/dev/stdin" if is_piped else "gateway"
    with subprocess.Popen(
        [os.environ["PROGRAM"], gateway, "settlement", "-o", "out", "-m", f"{budget}M"],
        env={**os.environ, "STET_CORES": "8"},
        stdin=source.stdout if source else None,
        stdout=subprocess.PIPE,
        text=True,
    ) as child:
        summary = [row.replace(",", "").split() for row in child.stdout][1:]
        _, status, usage = os.wait4(child.pid, 0)
    if source:
        source.stdout.close()
        source.wait()
    assert os.waitstatus_to_exitcode(status) == 1, status
    shutil.rmtree("out")
    peak = usage.ru_maxrss * (1 if sys.platform == "darwin" else 1024)
    return peak, [sum(int(row[column]) for row in summary) for column in [1, 2]]


def fits(load, budget, line_bytes, export_bytes):
    # A child's peak starts at its parent's, so this process has to stay small.
    with multiprocessing.get_context("fork").Pool(1) as helper:
        counts = helper.apply(write_exports, [load, line_bytes, export_bytes])
    peak, counted = run(budget, is_piped=budget == BUDGETS[0])
    print(f"{load.__name__}: {peak / MB:.1f}M of {budget}M", flush=True)
    assert counted == counts, (counted, counts)
    return peak <= budget * MB


def check(loads):
    scale = int(sys.argv[1]) if len(sys.argv) > 1 else 1
    over = [
        (load.__name__, budget)
        for load in loads
        for budget in BUDGETS
        if not fits(load, budget, budget * MB // 512, max(scale * 96, budget) * MB)
    ]
    assert not over, f"over the budget: {over}"


if __name__ == "__main__":
    check(LOADS)
