#!/bin/sh
# Whatever the seed, the plan for five_blocks.json is within 1% of one that gives up its cheap block.
set -eu
project=$(dirname "$0")/..

plans='"plans": [{"name": "known", "crew": [0, 3, 3, 3, 3, 9, 9, 9, 0, 0]}]'
total() { awk "$1"' { print $7 }' | tr -d ,; }
for seed in 1 2 3 4 5 6 7 8; do
  known=$(sed 's/"terms"/'"$plans"', &/' "$project/test/five_blocks.json" |
    "$PROGRAM" - --seed $seed | total '$1 == "known"')
  found=$("$PROGRAM" "$project/test/five_blocks.json" --seed $seed | total '$NF == "recommended"')
  [ "$((100 * found))" -le "$((101 * known))" ]
done
