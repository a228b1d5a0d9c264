#!/bin/sh
# Tests the code that users run. Tests and .stet scripts are built without optimizing, so they use
# no vector instructions.
set -eu

stet test . --optimized

# Those tests only get this processor's widest vectors, so the large runs also try AVX2. Each prints
# a checksum of what it packed, which has to be that of the build with no vector instructions.
stet build stress/main.stet --dev -o tmp/stress
expected=$(tmp/stress)
for flag in "" --no-avx512; do
  stet build stress/main.stet $flag -o tmp/stress
  found=$(tmp/stress)
  if [ "$found" != "$expected" ]; then
    echo "an optimized build ($flag) packs differently from a development one"
    exit 1
  fi
done
