#!/bin/sh
# Runs the built program on pipes, which the simulated machine doesn't have.
set -eu

header=reference,merchant,currency,amount,time
mkfifo gateway
printf '%s\n' $header a,m,USD,1.50,2027-01-04T09:00:00Z > gateway &
printf '%s\r\n' $header a,m,usd,1.5,2027-01-05T09:00:00Z | "$PROGRAM" gateway /dev/stdin -o out > summary
wait

grep -qx 'a,m,USD,150,2,2027-01-04T09:00:00Z,2,2027-01-05T09:00:00Z' out/exact.csv
grep -qx 'USD,settlement,exact,1,150' out/totals.csv
test "$(ls -A out | tr '\n' ' ')" = 'ambiguous.csv differing.csv exact.csv explained.csv missing.csv probable.csv rejected.csv totals.csv '
