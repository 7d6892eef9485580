#!/bin/sh
# Only the built program shows how much memory a packer holds.
set -e

mkdir -p tmp
stet build tests/memory.stet -o tmp/memory
for instants in 1 100 600 700 900 1023 drawn; do
  tmp/memory $instants
done
