#!/usr/bin/env python3
"""Checks the memory budget on long lines."""
from support import loads, peaks

peaks.check([loads.longest_lines, loads.rejected_lines, loads.long_lines_in_crowds])
