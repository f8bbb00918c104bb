#!/bin/sh
# Checks B(2,500,000), which takes about a minute on four cores. Set PROGRAM to the built program.
set -eu

"$(dirname "$0")/../test/reference.py" 2500000
