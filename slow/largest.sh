#!/bin/sh
# Checks B(5,000,000), and a formula of 500 million characters. That takes about a minute on four
# cores. Set PROGRAM to what `stet build` or `stet release` makes.
set -eu

reference="$(dirname "$0")/../test/reference.py"
for index in 720720 2500000 5000000; do "$reference" number "$index"; done
"$reference" sum 24000 123456789
