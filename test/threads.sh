#!/bin/sh
# The digits are the same on any number of threads. Only the built program really uses threads.
set -eu

long=1234567890123456789012345678901234567890123456789012345678901234567890
for request in "number 2" "number 5040" "number 60000" "sum 700 123456789" "sum 3000 $long" \
  "table 0 3000" "table 1001 5000 --step 7 --only numerator" "table 0 20000 --only denominator" \
  "number 100000000 --mod 1000003" "table 1 30000 --step 3 --mod 300007" \
  "table 1 130000 --step 3 --mod 300007"; do
  "$PROGRAM" --threads 1 $request > expected
  test -s expected
  for threads in 2 3 7 16; do
    # STET_CORES allows that many threads even on a machine that has fewer cores.
    STET_CORES=$threads "$PROGRAM" --threads "$threads" $request > actual
    cmp expected actual
  done
done
