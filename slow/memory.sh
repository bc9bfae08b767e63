#!/bin/sh
# Checks the memory budget on exports of 1 GB each, which is enough for the most buckets that a small
# budget allows. Run it in an empty folder with 20 GB free, with the built program's path in PROGRAM.
for script in "$(dirname "$0")"/../test/memory_*.py; do
  "$script" 11 || exit
done
