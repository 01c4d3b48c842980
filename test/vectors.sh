#!/bin/sh
# Tests and .stet scripts only run vector code a lane at a time. So this builds the programs in
# checks/ as the command is built, with and without AVX-512, and runs them.
set -eu

for name in estimates plain_models; do
  source=$(dirname "$0")/../checks/$name.stet
  stet build "$source" -o wide
  stet build "$source" --no-avx512 -o narrow
  ./wide > wide.txt
  ./narrow > narrow.txt
  diff wide.txt narrow.txt
done
