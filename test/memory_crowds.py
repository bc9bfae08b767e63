#!/usr/bin/env python3
"""Checks the memory budget on payments that crowd the buckets."""
from support import loads, peaks

peaks.check([loads.every_currency, loads.crowds, loads.one_payment])
