#!/bin/sh
# The other scripts get a development build, which has no vector instructions. This one runs
# large.py on the optimized code: as machines without AVX-512 run it, and as this machine does.
set -eu

tests=$(dirname "$0")
for option in --no-avx512 ""; do
  stet build "$tests/../src/main.stet" $option -o "$PWD/optimized"
  PROGRAM=$PWD/optimized python3 "$tests/large.py"
done
