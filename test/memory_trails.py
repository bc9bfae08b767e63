#!/usr/bin/env python3
"""Checks the memory budget on trails and held leftovers."""
from support import loads, peaks

peaks.check([loads.one_trail, loads.results_in_turn, loads.long_lines_in_trails])
