#!/usr/bin/env python3
"""Runs the built program with --max-rejected on a month whose settlement times have no offset. Each
export is larger than the least budget, and so is rejected.csv."""
import os

from support import program
from support.program import FILES, HEADER, same_files, stop_message

LINES = 1_000_000
EVERY = 1000  # One gateway line in this many is rejected too.
REJECTED = LINES + LINES // EVERY

for name in ["gateway", "settlement"]:
    with open(name, "w") as file:
        file.write(HEADER)
        for index in range(1, LINES + 1):
            offset = "Z" if name == "gateway" and index % EVERY else ""
            file.write(f"pay_{index},Acme,USD,{index}.50,2027-01-04T09:00:00{offset}\n")


def run(folder, *options):
    return program.run("gateway", "settlement", folder, *options)


unlimited = run("unlimited")
assert unlimited.exit_code == 1 and sorted(os.listdir("unlimited")) == FILES, unlimited
with open("unlimited/rejected.csv") as file:
    assert sum(1 for _ in file) == 1 + REJECTED

# Every payment's settlement is on a rejected line.
with open("unlimited/missing.csv") as file:
    assert sum(row.endswith(",yes\n") for row in file) == LINES - LINES // EVERY

for memory in ["32M", "1G"]:
    assert run("out", "-m", memory, "--max-rejected", str(REJECTED)) == unlimited
    assert same_files("out", "unlimited") == FILES

    # The first of these finds a whole run in its folder.
    for limit in [REJECTED - 1, 0]:
        message = stop_message(LINES // EVERY, LINES, limit)
        assert run("out", "-m", memory, "--max-rejected", str(limit)) == (2, "", message)
        stand_ins = [f"{name}.permissions" for name in FILES if name != "rejected.csv"]
        assert sorted(os.listdir("out")) == sorted(stand_ins + ["rejected.csv"])
        assert all(os.path.getsize(f"out/{name}") == 0 for name in stand_ins)
        assert same_files("out", "unlimited") == ["rejected.csv"]
