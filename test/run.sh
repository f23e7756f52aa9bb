#!/bin/sh
# Runs the built program, $PROGRAM, on the example.
set -eu
project=$(dirname "$0")/..

"$PROGRAM" "$project/examples/orchard.json" > out
grep -q '^extra cabin .* too few beds$' out
grep -q '^Recommended: balanced$' out

# A seed gives the same report each time, and another seed gives another.
"$PROGRAM" - --seed 1 < "$project/examples/orchard.json" | diff out -
"$PROGRAM" "$project/examples/orchard.json" --seed 2 > other
if cmp -s out other; then exit 1; fi

# Whatever the seed, this orchard's plan is within 1% of one that gives up its cheap block.
plans='"plans": [{"name": "known", "crew": [0, 3, 3, 3, 3, 9, 9, 9, 0, 0]}]'
total() { awk "$1"' { print $7 }' | tr -d ,; }
for seed in 1 2 3 4 5 6 7 8; do
  known=$(sed 's/"terms"/'"$plans"', &/' "$project/test/five_blocks.json" |
    "$PROGRAM" - --seed $seed | total '$1 == "known"')
  found=$("$PROGRAM" "$project/test/five_blocks.json" --seed $seed | total '$NF == "recommended"')
  [ "$((100 * found))" -le "$((101 * known))" ]
done
