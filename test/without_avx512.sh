#!/bin/sh
# Most machines have no AVX-512, and run other versions of all of the vector code. This builds the
# program with only those, and gives it the same checks.
set -eu

if [ "$(uname -m)" != x86_64 ]; then
  echo "only x86-64 has versions with and without AVX-512" > "$SKIP_FILE"
  exit 0
fi

tests=$(cd "$(dirname "$0")" && pwd)
here=$(pwd)
cd "$tests/.."
stet build src/main.stet --no-avx512 -o "$here/bernoulli"
for script in large_primes large_joins large_series; do
  stet build "test/$script.stet" --no-avx512 -o "$here/$script"
done

cd "$here"
PROGRAM=./bernoulli "$tests/reference.py"
PROGRAM=./bernoulli "$tests/remainders_for_mod.py"
./large_primes
./large_joins
./large_series
