#!/bin/sh
# Checks B(5,000,000), a formula of 500 million characters, a total for the largest exponent, and
# the table to 100,000. That takes several minutes on four cores, and 7 GB.
# Set PROGRAM to what `stet build` or `stet release` makes.
set -eu

reference="$(dirname "$0")/../test/reference.py"
for index in 720720 2500000 5000000; do "$reference" number "$index"; done
"$reference" sum 24000 123456789

# This N is the usual spare, so the whole formula is reduced a second time.
"$reference" total 100000 281473567424513

"$(dirname "$0")/../test/tables.py" 100000
