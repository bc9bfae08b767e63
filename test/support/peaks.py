"""Checks the built program's peak memory against its budget, on the exports in loads.py."""
import multiprocessing
import os
import random
import shutil
import subprocess
import sys

from support.program import HEADER, command, lines_in

MB = 1 << 20

# These are the least budgets that get two, five and eight lanes, so each lane has the least room.
BUDGETS = [32, 80, 128]


def write_exports(load, line_bytes, export_bytes):
    """Repeats a block of lines, with a new number for each @. Returns each export's line count."""
    counts = []
    for side, name in enumerate(["gateway", "settlement"]):
        block = "".join(load(side, random.Random(side), line_bytes)).encode()
        repeats = export_bytes // len(block) + 1
        with open(name, "wb") as file:
            file.write(HEADER.encode())
            for number in range(repeats):
                file.write(block.replace(b"@", b"%x_" % number))
        counts.append(repeats * block.count(b"\n"))
    return counts


def run(budget, is_piped):
    """Returns the peak in bytes, and each export's line count."""
    source = subprocess.Popen(["cat", "gateway"], stdout=subprocess.PIPE) if is_piped else None
    gateway = "/dev/stdin" if is_piped else "gateway"
    with subprocess.Popen(
        command(gateway, "settlement", "out", "-m", f"{budget}M"),
        env={**os.environ, "STET_CORES": "8"},
        stdin=source.stdout if source else None,
        stdout=subprocess.PIPE,
        text=True,
    ) as child:
        summary = child.stdout.read()
        _, status, usage = os.wait4(child.pid, 0)
    if source:
        source.stdout.close()
        source.wait()
    assert os.waitstatus_to_exitcode(status) == 1, status
    shutil.rmtree("out")
    peak = usage.ru_maxrss * (1 if sys.platform == "darwin" else 1024)
    return peak, lines_in(summary)


def fits(load, budget, line_bytes, export_bytes):
    # A child's peak starts at its parent's, so this process has to stay small.
    with multiprocessing.get_context("fork").Pool(1) as helper:
        counts = helper.apply(write_exports, [load, line_bytes, export_bytes])
    peak, counted = run(budget, is_piped=budget == BUDGETS[0])
    print(f"{load.__name__}: {peak / MB:.1f}M of {budget}M", flush=True)
    assert counted == counts, (counted, counts)
    return peak <= budget * MB


def check(loads):
    """Each export is larger than the budget. The script's argument, if any, scales it up."""
    scale = int(sys.argv[1]) if len(sys.argv) > 1 else 1
    over = [
        (load.__name__, budget)
        for load in loads
        for budget in BUDGETS
        if not fits(load, budget, budget * MB // 512, max(scale * 96, budget) * MB)
    ]
    assert not over, f"over the budget: {over}"
