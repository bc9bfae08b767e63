#!/usr/bin/env python3
"""Checks the memory budget on lines that are as long as they can be without costing the run a core.
Run it in an empty folder with 20 GB free, with the built program's path in PROGRAM."""
import os
import sys

sys.path.insert(0, os.path.join(os.path.dirname(__file__), "..", "test"))
from memory import MB, NOON, crowds, fits
from mention_memory import long_mentions, short_mentions
from trail_memory import long_lines_in_trails

# Each number of lanes, with the least budget that gets it.
CASES = [(32 + 16 * (lanes - 2), lanes) for lanes in range(2, 9)]

# Lines that would allow more lanes than the budget does. The peak varies from run to run.
CASES += [(80, 8)] * 3


def long_cells(side, rng, line_bytes):
    """Each cell that can be long is, in every result. Rising sizes make the buffers keep growing."""
    yield from crowds(side, rng, line_bytes)
    most = line_bytes - 80
    for index in range(1, 120):
        size = most * index // 120
        yield '"' * size + "x\n"
        yield f"{index % 7}{'p' * size},m,USD,1,{NOON}\n"
        yield f",{index % 7}{'p' * size},USD,1,{NOON}\n"
    for index in range(400):
        reference = rng.choice(["", index % 31, f"{side}{index}"])
        merchant = str(index % 29).ljust(rng.choice([most, rng.randrange(most)]), "m")
        yield f"{reference},{merchant},USD,{index % 3},{NOON}\n"
    for index in range(400):
        reference = rng.choice(["", f"{index % 16:x}", f"{index}_@", f"{index}{side}"])
        fraction = str(rng.randrange(999_999)).ljust(rng.choice([most, rng.randrange(most)]), "0")
        stamp = f"2027-01-05T12:{rng.randrange(60):02}:00.{fraction}Z"
        yield f"{reference},m,USD,{rng.randrange(16)},{stamp}\n"


def long_cells_and_trails(side, rng, line_bytes):
    yield from long_cells(side, rng, line_bytes)
    yield from long_lines_in_trails(side, rng, line_bytes)


def long_cells_and_mentions(side, rng, line_bytes):
    yield from long_cells_and_trails(side, rng, line_bytes)
    yield from short_mentions(side, rng, line_bytes)
    yield from long_mentions(side, rng, line_bytes)


over = [
    (load.__name__, budget)
    for load in [long_cells, long_cells_and_trails, long_cells_and_mentions]
    for budget, lanes in CASES
    if not fits(load, budget, budget * MB // 256 // lanes, 1800 * MB)
]
assert not over, f"over the budget: {over}"
