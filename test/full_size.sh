#!/bin/sh
# Only an optimized build has vector instructions, so this makes one for each width of vector.
set -e

mkdir -p tmp
stet build tests/full_size.stet -o tmp/full_size
tmp/full_size
stet build tests/full_size.stet --no-avx512 -o tmp/full_size_narrow
tmp/full_size_narrow
