#!/bin/sh
# Runs tests/full_size.stet as an optimized build, with the widest vectors and with AVX2.
set -e
mkdir -p tmp
for flags in "" --no-avx512; do
  stet build tests/full_size.stet $flags -o tmp/full_size
  tmp/full_size
done
