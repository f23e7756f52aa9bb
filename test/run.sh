#!/bin/sh
# Runs the built program, $PROGRAM, on the example.
set -eu
project=$(dirname "$0")/..

"$PROGRAM" "$project/examples/orchard.json" > out
grep -q '7 blocks, 10 weeks' out
