#!/bin/sh
# Runs the built program, $PROGRAM, on the example.
set -eu
project=$(dirname "$0")/..

"$PROGRAM" "$project/examples/orchard.json" > out
grep -q '^extra cabin .* too few beds$' out
grep -q '^Recommended: balanced$' out
