#!/usr/bin/env python3
"""Runs the built program on pipes, whose results have to be those of the same bytes in files."""
import itertools
import os
import random
import shutil
import threading

from support import program
from support.program import FILES, counts_in, lines_in, same_files, stop_message

HEADER = program.HEADER.rstrip().encode()  # The exports here choose their own line endings.
REST = b",m,USD,1,2027-01-05T12:00:00Z"
MAX_LINE = (32 << 20) // 512


def export(seed, count, ending):
    rng = random.Random(seed)
    lines = [HEADER]
    for _ in range(count):
        number = rng.randrange(count)
        stamp = b"2027-01-05T12:%02d:%02dZ" % (rng.randrange(60), rng.randrange(60))
        amount = seed if number % 10 == 0 else number % (1 + count // 9)  # The seeds make trails.
        line = b"r%d,m,USD,%d,%s" % (number, amount, stamp)
        lines.append(line if rng.random() < 0.99 else rng.choice([b"", b"junk", REST]))
    return ending.join(lines)


def in_chunks(text, sizes):
    at = 0
    for size in itertools.cycle(sizes):
        if at >= len(text):
            return
        yield text[at : at + size]
        at += size


def feed(path, chunks):
    with open(path, "wb", buffering=0) as pipe:
        try:
            for chunk in chunks:
                pipe.write(chunk)
        except BrokenPipeError:
            pass  # The run has refused the export.


def run(gateway, settlement, folder, *options):
    """Returns the exit code, the output, the errors and the names in the folder."""
    shutil.rmtree(folder, ignore_errors=True)
    ended = program.run(gateway, settlement, folder, "-m", "32M", *options)
    return *ended, sorted(os.listdir(folder))


def run_on_pipes(gateway, settlement, *options):
    feeders = [
        threading.Thread(target=feed, args=each, daemon=True)
        for each in [("gateway.pipe", gateway), ("settlement.pipe", settlement)]
    ]
    for feeder in feeders:
        feeder.start()
    ended = run("gateway.pipe", "settlement.pipe", "piped", *options)
    for feeder in feeders:
        feeder.join()
    return ended


def expect_same_as_files(gateway, settlement, sizes, exit_code):
    feed("gateway.csv", [gateway])
    feed("settlement.csv", [settlement])
    expected = run("gateway.csv", "settlement.csv", "filed")
    found = run_on_pipes(in_chunks(gateway, sizes), in_chunks(settlement, sizes[::-1]))
    assert found == expected and found[0] == exit_code, (found, expected)
    assert found[3] == ([] if exit_code == 2 else FILES), found
    assert same_files("piped", "filed") == found[3]
    return found


os.mkfifo("gateway.pipe")
os.mkfifo("settlement.pipe")

# One export comes by a named pipe, and the other by standard input.
paid = HEADER + b"\na,m,USD,1.50,2027-01-04T09:00:00Z\n"
settled = HEADER + b"\r\na,m,usd,1.5,2027-01-05T09:00:00Z\r\n"
threading.Thread(target=feed, args=["gateway.pipe", [paid]], daemon=True).start()
ended = program.run("gateway.pipe", "/dev/stdin", "out", input=settled)
assert ended.exit_code == 0 and sorted(os.listdir("out")) == FILES, ended
with open("out/exact.csv", "rb") as file:
    assert b"a,m,USD,150,2,2027-01-04T09:00:00Z,2,2027-01-05T09:00:00Z\n" in file
with open("out/totals.csv", "rb") as file:
    assert b"USD,settlement,exact,1,150\n" in file

# Many buckets' worth, in writes that end anywhere. The settlement's last line has no ending.
large = export(1, 200_000, b"\n") + b"\n", export(2, 200_000, b"\r\n")
summary = expect_same_as_files(*large, [1, 4095, 70_001, 37], 1)[1]
counts = counts_in(summary)
assert all(count > 0 for row in counts.values() for count in row), "some result has no lines"
assert lines_in(summary) == [200_000, 200_000]

# At the limit nothing changes. Past it, both pipes are still read to their ends.
rejected = counts["rejected"]
ended = run_on_pipes([large[0]], [large[1]], "--max-rejected", str(sum(rejected)))
assert ended == (1, summary, "", FILES), ended
assert same_files("piped", "filed") == FILES
for limit in [sum(rejected) - 1, 0]:
    ended = run_on_pipes([large[0]], [large[1]], "--max-rejected", str(limit))
    assert ended == (2, "", stop_message(*rejected, limit), ["rejected.csv"]), ended
    assert same_files("piped", "filed") == ["rejected.csv"]

expect_same_as_files(export(3, 300, b"\r\n"), export(4, 300, b"\n"), [1], 1)
expect_same_as_files(HEADER, HEADER + b"\r\n", [7], 0)

# The copy stops in a line that's too long, and mustn't make a shorter line of it or drop the rest.
before = HEADER + b"\na" + REST + b"\n"
for size, after in itertools.product([MAX_LINE, MAX_LINE + 1, 3 * MAX_LINE], [b"", b"\n"]):
    text = before + (REST + after).rjust(size, b"r") + (b"z" + REST if after else b"")
    for sizes in [[1000], [MAX_LINE], [len(before) + MAX_LINE, 1]]:
        ended = expect_same_as_files(text, text, sizes, 0 if size <= MAX_LINE else 2)
        assert size <= MAX_LINE or "gateway file: line 3 is too long" in ended[2], ended

# Nor may a line that goes on and on fill the disk.
endless = itertools.chain([before], itertools.repeat(b"r" * 4096, 1 << 16))
ended = run_on_pipes([before], endless)
assert ended[0] == 2 and "settlement file: line 3 is too long" in ended[2], ended
assert next(endless, None), "all of the line was read"


def expect_one_writer_works(exports, size, order):
    """One thread writes `size` bytes to each pipe in turn, and opens each when it first needs it."""
    paths = ["gateway.pipe", "settlement.pipe"]

    def write():
        pipes = {}
        for at in range(0, max(map(len, exports)), size):
            for side in order:
                if side not in pipes:
                    pipes[side] = open(paths[side], "wb")
                pipes[side].write(exports[side][at : at + size])
                pipes[side].flush()
        for pipe in pipes.values():
            pipe.close()

    feed("gateway.csv", [exports[0]])
    feed("settlement.csv", [exports[1]])
    threading.Thread(target=write, daemon=True).start()
    assert run(*paths, "piped") == run("gateway.csv", "settlement.csv", "filed")
    assert same_files("piped", "filed") == FILES


# Each is far more than a pipe holds.
medium = export(5, 30_000, b"\n"), export(6, 30_000, b"\n")
for size, order in itertools.product([1000, 17, 200_000, 1 << 30], [[0, 1], [1, 0]]):
    expect_one_writer_works(medium, size, order)

# A wrong export is reported without waiting for a pipe that nobody is writing to.
feed("wrong.csv", [b"wrong\n"])
for wrong, step in itertools.product(["wrong.csv", "absent.csv", "/dev/stdin"], [1, -1]):
    ended = program.run(*["gateway.pipe", wrong][::step], "piped", input=b"wrong\n")
    reason = "no such file" if wrong == "absent.csv" else "no reference column"
    assert ended.exit_code == 2 and reason in ended.stderr, ended
