#!/bin/sh
# An exponent or a total above its limit is a wrong argument, and the program's one line gives the
# limit. It does no work first, so each run gets one second of processor time.
set -eu

exponent_limit="K must be 0 to 100000"
total_limit="K times the count of N's digits must be at most 1000000000"

expect_refusal() {
  message=$1
  shift
  status=0
  (ulimit -t 1 && exec "$PROGRAM" sum "$@") > output 2> errors || status=$?
  if [ "$status" != 2 ]; then
    echo "$(echo sum "$@" | cut -c 1-40) ended with $status" >&2
    exit 1
  fi

  test ! -s output
  test "$(cat errors)" = "bernoulli: $message (see --help)"
}

nines() { printf "%0$1d" 0 | tr 0 9; }

# Each of these is a quarter more than the last.
exponent=100001
while [ "$exponent" -lt 100000000 ]; do
  expect_refusal "$exponent_limit" "$exponent"
  expect_refusal "$exponent_limit" "$exponent" 5
  exponent=$((exponent + exponent / 4))
done

for exponent in 800000 100000000; do expect_refusal "$exponent_limit" "$exponent"; done

expect_refusal "$total_limit" 100000 "$(nines 131071)"
expect_refusal "$total_limit" 100000 "$(printf 1%010000d 0)"
expect_refusal "$total_limit" 62501 "$(nines 16000)"
expect_refusal "$total_limit" 7630 "$(nines 131071)"
