#!/bin/sh
# Only the built program shows how much memory a packer holds.
set -e

mkdir -p tmp
stet build tests/memory.stet -o tmp/memory

# Steady pushes at 65,536 frequencies, with one size for each number of whole tiles.
for instants in 1 100 600 700 900 1023 $(seq 150 64 1110); do
  tmp/memory 1024 $instants $instants
done

# Drawn sizes, up to several blocks.
tmp/memory 1024 1 64
tmp/memory 1024 1 1024
tmp/memory 1024 500 1024
tmp/memory 1024 1 3000

# Longer blocks, whose rows are reserved in two steps.
tmp/memory 4096 100 100
tmp/memory 4096 2500 2500
tmp/memory 4096 1 4096
