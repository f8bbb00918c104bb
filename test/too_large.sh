#!/bin/sh
# When the primes of 49 bits run out, the program stops as out of memory, and prints no formula.
# It doesn't work for long first, so each run gets three seconds of processor time.
set -eu

expect_refusal() {
  status=0
  (ulimit -t 3 && exec "$PROGRAM" sum "$1") > output 2> errors || status=$?
  if [ "$status" != 102 ]; then
    echo "sum $1 ended with $status" >&2
    exit 1
  fi

  test ! -s output
  grep -q "out of memory" errors
}

# The primes run out just below the first of these, and each is a quarter more than the last.
exponent=728000
while [ "$exponent" -lt 100000000 ]; do
  expect_refusal "$exponent"
  exponent=$((exponent + exponent / 4))
done

for exponent in 800000 100000000; do expect_refusal "$exponent"; done
