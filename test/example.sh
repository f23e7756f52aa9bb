#!/bin/sh
# Runs the built program, $PROGRAM, on the example.
set -eu
project=$(dirname "$0")/..

"$PROGRAM" "$project/examples/orchard.json" > out
grep -q '^extra cabin .* too few beds$' out
grep -q '^Recommended: balanced$' out

# A seed gives the same report each time, and another seed gives another.
"$PROGRAM" - --seed 1 < "$project/examples/orchard.json" | diff out -
"$PROGRAM" "$project/examples/orchard.json" --seed 2 > other
if cmp -s out other; then exit 1; fi
