#!/usr/bin/env python3
"""Checks the memory budget on lines that are as long as they can be without costing the run a core.
Run it in an empty folder with 20 GB free, with the built program's path in PROGRAM."""
import os
import sys

sys.path.insert(0, os.path.join(os.path.dirname(__file__), "..", "test"))
from support.loads import long_cells, long_cells_and_mentions, long_cells_and_trails
from support.peaks import MB, fits

# Each number of lanes, with the least budget that gets it.
CASES = [(32 + 16 * (lanes - 2), lanes) for lanes in range(2, 9)]

# Lines that would allow more lanes than the budget does. The peak varies from run to run.
CASES += [(80, 8)] * 3

over = [
    (load.__name__, budget)
    for load in [long_cells, long_cells_and_trails, long_cells_and_mentions]
    for budget, lanes in CASES
    if not fits(load, budget, budget * MB // 256 // lanes, 1800 * MB)
]
assert not over, f"over the budget: {over}"
