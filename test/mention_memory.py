#!/usr/bin/env python3
"""Like memory.py, for the exports whose rejected lines' references strain the budget most."""
from memory import NOON, check, crowds
from trail_memory import long_lines_in_crowds


def short_mentions(side, rng, line_bytes):
    """Every lane sorts as many mentions as can fit, in buckets that are full of payments too."""
    yield from crowds(side, rng, line_bytes)
    for index in range(200_000):
        yield f"{index % 16:x},,,,\n"


def long_mentions(side, rng, line_bytes):
    """Long leftovers are held for mentions that are as long."""
    for index in range(400):
        line = f",m,USD,1,{NOON}\n" if index % 2 == side else ",,,,\n"
        size = line_bytes * (index // 2) // 200 - 40
        yield f"{index // 2 % 16:x}_{index // 2}".ljust(size, "p") + line


def long_mentions_in_crowds(side, rng, line_bytes):
    yield from long_lines_in_crowds(side, rng, line_bytes)
    yield from long_mentions(side, rng, line_bytes)


if __name__ == "__main__":
    check([short_mentions, long_mentions_in_crowds])
