#!/bin/sh
# Runs the built program, $PROGRAM, on the example.
set -eu
project=$(dirname "$0")/..

"$PROGRAM" "$project/examples/orchard.json" > out
grep -q '^extra cabin .* too few beds$' out
grep -q '^Recommended: balanced$' out

# A seed gives the same report each time, and another seed gives another.
"$PROGRAM" - --seed 1 < "$project/examples/orchard.json" | diff out -
"$PROGRAM" "$project/examples/orchard.json" --seed 2 > other
if cmp -s out other; then exit 1; fi

# A warning comes after the report, and one that can't be written changes nothing.
expected=$project/test/reports/wrong_year
"$PROGRAM" "$expected.json" > out 2>&1
sed '$d' out | diff "$expected.txt" -
tail -n 1 out | grep -q '^crew: warning: '
"$PROGRAM" "$expected.json" > out 2> /dev/full
diff "$expected.txt" out
"$PROGRAM" "$expected.json" > out 2>&-
diff "$expected.txt" out

# The same goes for a pipe that has lost its reader.
mkfifo pipe
true < pipe &
exec 3> pipe
wait
"$PROGRAM" "$expected.json" > out 2>&3
diff "$expected.txt" out

# A report that can't be written still has its exit code, and its warning.
status=0
"$PROGRAM" "$expected.json" > /dev/full 2> errors || status=$?
[ "$status" -eq 3 ]
tail -n 1 errors | grep -q '^crew: warning: '
