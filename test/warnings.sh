#!/bin/sh
# Runs the built program on an orchard that gets a warning, with real streams that can't be written.
set -eu
project=$(dirname "$0")/..

# A warning comes after the report, and one that can't be written changes nothing.
expected=$project/test/reports/wrong_year
"$PROGRAM" "$expected.json" > out 2>&1
sed '$d' out | diff "$expected.txt" -
tail -n 1 out | grep -q '^crew: warning: '
"$PROGRAM" "$expected.json" > out 2> /dev/full
diff "$expected.txt" out
"$PROGRAM" "$expected.json" > out 2>&-
diff "$expected.txt" out

# The same goes for a pipe that has lost its reader.
mkfifo pipe
true < pipe &
exec 3> pipe
wait
"$PROGRAM" "$expected.json" > out 2>&3
diff "$expected.txt" out

# A report that can't be written still has its exit code, and its warning.
status=0
"$PROGRAM" "$expected.json" > /dev/full 2> errors || status=$?
[ "$status" -eq 3 ]
tail -n 1 errors | grep -q '^crew: warning: '
