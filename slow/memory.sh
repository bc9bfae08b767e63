#!/bin/sh
# Checks the memory budget on exports of 1 GB each, which is enough for the most buckets that a small
# budget allows. Run it in an empty folder with 20 GB free, with the built program's path in PROGRAM.
"$(dirname "$0")/../test/memory.py" 11 && "$(dirname "$0")/../test/trail_memory.py" 11
