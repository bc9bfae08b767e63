#!/usr/bin/env python3
"""Like memory.py, for the exports whose trails and held leftovers strain the budget most."""
from memory import CURRENCIES, NOON, check, crowds


def long_lines_in_crowds(side, rng, line_bytes):
    """Long lines of every size get into each lane's buffers, which are already full."""
    yield from crowds(side, rng, line_bytes)
    for index in range(400):
        line = f",m,USD,{index % 23},{NOON}\n"
        size = rng.choice([line_bytes, rng.randrange(100, line_bytes)])
        yield f"{index % 97}_{side * (index % 2)}".ljust(size - len(line), "p") + line
    for _ in range(100):
        yield '"' * rng.randrange(line_bytes - 2) + "x\n"


def one_trail(side, rng, line_bytes):
    """This has millions of lines. No amount is in both exports, so none is an exact match."""
    for _ in range(20_000):
        yield f"r,m,USD,{2 * rng.randrange(50) + side},{NOON}\n"


def results_in_turn(side, rng, line_bytes):
    """Each of a lane's buckets fills its rows with one result after another, and has long trails."""
    for index, currency in enumerate(CURRENCIES):
        crowd = f"{index % 16:x}"
        yield f"{crowd},exact@,{currency},1,{NOON}\n"
        yield f"{crowd},differing@,{currency},{1 + side},{NOON}\n"
        for sign in "+-":
            yield f"{crowd},explained,USD,{sign}{1 + side},{NOON}\n"
        yield f"{crowd},ambiguous,USD,{1 + side},{NOON}\n"
        yield f"{crowd},only{side},USD,{index},{NOON}\n"


def long_lines_in_trails(side, rng, line_bytes):
    """Lines of every size are held, and written to each of the first rounds' results."""
    yield from results_in_turn(side, rng, line_bytes)
    for index in range(400):
        amounts = [[[1], [1]], [[1], [2]], [[3], [1, 2]], [[4], [1, 2]]][index % 4][side]
        merchant = f"{'adefz'[index % 5]}@{index}".ljust(line_bytes * min(index, 200) // 200 - 50, "m")
        for amount in amounts:
            yield f"{index // 4 % 16:x},{merchant},USD,{amount},{NOON}\n"


if __name__ == "__main__":
    check([long_lines_in_crowds, one_trail, results_in_turn, long_lines_in_trails])
