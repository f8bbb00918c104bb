#!/bin/sh
# Checks B(5,000,000), a formula of 500 million characters, and a total for the largest exponent.
# That takes a few minutes on four cores, and 7 GB.
# Set PROGRAM to what `stet build` or `stet release` makes.
set -eu

reference="$(dirname "$0")/../test/reference.py"
for index in 720720 2500000 5000000; do "$reference" number "$index"; done
"$reference" sum 24000 123456789

# This N is the usual spare, so the whole formula is reduced a second time.
"$reference" total 100000 281473567424513
