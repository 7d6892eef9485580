#!/bin/sh
# Runs the example in README.md, and compares what it prints with the output that's shown there.
set -e

fenced() { sed -n '/^```'"$1"'$/,/^```$/p' README.md | sed '/^```/d'; }

# Inside its own folder, the package is imported with no scope.
mkdir -p tmp
fenced stet | sed 's|solar/sunpack|sunpack|' > tmp/readme.stet
stet run tmp/readme.stet > tmp/readme.txt
fenced text | diff - tmp/readme.txt
