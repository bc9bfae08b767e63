#!/usr/bin/env python3
"""Has strace fail calls on an unfinished result, while the cores are at work. The run has to finish
with the right results, or else report that error and that file.

Run it with `stet test --thorough --scripts`. Without --thorough it gets a development build, whose
runtime sometimes logs the failed call too, and that extra line fails it."""
import os
import shutil
import subprocess
import sys

from support import program
from support.program import FILES, HEADER, same_files

if not shutil.which("strace") or subprocess.run(["strace", "-o", os.devnull, "true"]).returncode:
    with open(os.environ["SKIP_FILE"], "w") as file:
        file.write("it needs strace")
    sys.exit()

for name in ["g.csv", "s.csv"]:
    with open(name, "w") as file:
        file.write(HEADER)
        for index in range(1_000_000):
            file.write(f"{'N/A' if index % 2 else f'p{index}'},m,USD,{index},2027-01-04T09:00:00Z\n")


def run(folder, *tracer):
    ended = program.run("g.csv", "s.csv", folder, tracer=tracer)

    # After a failed sync, the runtime adds a note of its own.
    lines = [line for line in ended.stderr.splitlines() if not line.startswith("A file failed to close")]
    return ended.exit_code, ended.stdout, lines


finished = run("right")
assert finished[0] == 0 and run("out") == finished, finished
reported = (2, "", ['reconcile: "out/exact.csv.partial": the system reported an error'])
assert sorted(os.listdir("right")) == FILES

faults = [("newfstatat", count) for count in [10, 20, 40, 60, 80]] + [("pwrite64", 5), ("fsync", 1)]
for call, count in faults:
    tracer = ["strace", "-f", "-o", os.devnull, "-P", os.path.abspath("out/exact.csv.partial")]
    ended = run("out", *tracer, "-e", f"inject={call}:error=EIO:when={count}")
    assert ended == reported or (call == "newfstatat" and ended == finished), (call, count, ended)

    # How many sizes are asked for depends on the timing, so the fault may come as the results are
    # put in place, when totals.csv has gone.
    is_cut_short = call == "newfstatat" and ended == reported and not os.path.exists("out/totals.csv")
    whole = [name for name in FILES if not (is_cut_short and name == "totals.csv")]
    assert same_files("out", "right") == whole
    if is_cut_short:
        assert run("out") == finished
