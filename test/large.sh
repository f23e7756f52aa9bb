#!/bin/sh
# Runs the built program on the large example. large.txt is the report from before any tuning, but
# for its bins lost, which have been corrected since, and its offers, which came later.
set -eu
project=$(dirname "$0")/..

"$PROGRAM" "$project/examples/large.json" --seasons 2000 | diff "$project/test/large.txt" -
