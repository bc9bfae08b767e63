#!/usr/bin/env python3
"""Runs the built program with --max-rejected on a month whose settlement times have no offset. Each
export is larger than the least budget, and so is rejected.csv."""
import filecmp
import os
import subprocess

LINES = 1_000_000
EVERY = 1000  # One gateway line in this many is rejected too.
REJECTED = LINES + LINES // EVERY

for name in ["gateway", "settlement"]:
    with open(name, "w") as file:
        file.write("reference,merchant,currency,amount,time\n")
        for index in range(1, LINES + 1):
            offset = "Z" if name == "gateway" and index % EVERY else ""
            file.write(f"pay_{index},Acme,USD,{index}.50,2027-01-04T09:00:00{offset}\n")


def run(folder, *options):
    command = [os.environ["PROGRAM"], "gateway", "settlement", "-o", folder, *options]
    ended = subprocess.run(command, capture_output=True, text=True, timeout=120)
    return ended.returncode, ended.stdout, ended.stderr


unlimited = run("unlimited")
names = os.listdir("unlimited")
assert unlimited[0] == 1 and len(names) == 8, unlimited
with open("unlimited/rejected.csv") as file:
    assert sum(1 for _ in file) == 1 + REJECTED

# Every payment's settlement is on a rejected line.
with open("unlimited/missing.csv") as file:
    assert sum(row.endswith(",yes\n") for row in file) == LINES - LINES // EVERY

for memory in ["32M", "1G"]:
    assert run("out", "-m", memory, "--max-rejected", str(REJECTED)) == unlimited
    assert filecmp.cmpfiles("out", "unlimited", names, shallow=False)[0] == names

    # The first of these finds a whole run in its folder.
    for limit in [REJECTED - 1, 0]:
        message = (
            f"reconcile: rejected {LINES // EVERY} gateway and {LINES} settlement lines, "
            f"over --max-rejected {limit}; see rejected.csv\n"
        )
        assert run("out", "-m", memory, "--max-rejected", str(limit)) == (2, "", message)
        stand_ins = [f"{name}.permissions" for name in names if name != "rejected.csv"]
        assert sorted(os.listdir("out")) == sorted(stand_ins + ["rejected.csv"])
        assert all(os.path.getsize(f"out/{name}") == 0 for name in stand_ins)
        assert filecmp.cmp("out/rejected.csv", "unlimited/rejected.csv", shallow=False)
