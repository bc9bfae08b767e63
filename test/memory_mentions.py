#!/usr/bin/env python3
"""Checks the memory budget on rejected lines' references."""
from support import loads, peaks

peaks.check([loads.short_mentions, loads.long_mentions_in_crowds])
