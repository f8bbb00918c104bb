#!/bin/sh
# An exponent above the limit is a wrong argument, and the program's one line gives the limit.
# It does no work first, so each run gets one second of processor time.
set -eu

expect_refusal() {
  status=0
  (ulimit -t 1 && exec "$PROGRAM" sum "$@") > output 2> errors || status=$?
  if [ "$status" != 2 ]; then
    echo "sum $* ended with $status" >&2
    exit 1
  fi

  test ! -s output
  test "$(cat errors)" = "bernoulli: K must be 0 to 100000 (see --help)"
}

# Each of these is a quarter more than the last.
exponent=100001
while [ "$exponent" -lt 100000000 ]; do
  expect_refusal "$exponent"
  expect_refusal "$exponent" 5
  exponent=$((exponent + exponent / 4))
done

for exponent in 800000 100000000; do expect_refusal "$exponent"; done
