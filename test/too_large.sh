#!/bin/sh
# When the primes of 49 bits run out, the program stops as out of memory, and prints no formula.
set -eu

status=0
"$PROGRAM" sum 800000 > output 2> errors || status=$?
test "$status" = 102
test ! -s output
grep -q "out of memory" errors
