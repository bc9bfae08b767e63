"""How the scripts run the built program, and read what it leaves."""
import collections
import filecmp
import os
import subprocess

COLUMNS = ["reference", "merchant", "currency", "amount", "time"]
HEADER = ",".join(COLUMNS) + "\n"
RESULTS = ["exact", "explained", "differing", "probable", "ambiguous", "missing", "rejected"]
FILES = sorted(f"{name}.csv" for name in RESULTS + ["totals"])
TIMEOUT = 120

Ended = collections.namedtuple("Ended", ["exit_code", "stdout", "stderr"])


def command(gateway, settlement, folder, *options):
    return [os.environ["PROGRAM"], gateway, settlement, "--out", folder, *options]


def run(*arguments, tracer=(), **settings):
    """Takes the arguments of `command`, and the settings of `subprocess.run`."""
    line = [*tracer, *command(*arguments)]
    ended = subprocess.run(line, capture_output=True, timeout=TIMEOUT, **settings)
    return Ended(ended.returncode, ended.stdout.decode(), ended.stderr.decode())


def counts_in(summary):
    """Returns the gateway's and the settlement's lines for each result."""
    rows = [row.replace(",", "").split() for row in summary.splitlines()[1:]]
    return {result: [int(gateway), int(settlement)] for result, gateway, settlement in rows}


def lines_in(summary):
    """Returns how many lines each export had."""
    return [sum(side) for side in zip(*counts_in(summary).values())]


def stop_message(gateway, settlement, limit):
    return (
        f"reconcile: rejected {gateway} gateway and {settlement} settlement lines, "
        f"over --max-rejected {limit}; see rejected.csv\n"
    )


def same_files(folder, other, names=FILES):
    """Returns those of the files that both folders have, with the same bytes."""
    return filecmp.cmpfiles(folder, other, names, shallow=False)[0]
