#!/bin/sh
# Runs the built program on the large example: as it is, with both terms, and with promises too.
set -eu
project=$(dirname "$0")/..

"$PROGRAM" "$project/examples/large.json" --seasons 2000 | diff "$project/test/large.txt" -

# With both terms, the recommended plan has three offers of at least ten weeks. It costs within 0.01% of
# 2,266,036, which is the least that a far slower search found, by annealing.
sed 's/"terms": {/&"shortest_contract_weeks": 10, "most_offers": 3, /' \
  "$project/examples/large.json" | "$PROGRAM" - --seasons 128 > out
grep -q '^last year .* jobs too short, too many offers$' out
[ "$(awk '$NF == "recommended" { print $7 }' out | tr -d ,)" -le 2266262 ]
[ "$(sed '1,/^From /d' out | awk '{ print ($3 >= 10) }' | paste -sd, -)" = 1,1,1 ]

# These promises break both terms by themselves. Annealing found nothing cheaper than this plan.
promised=200,0,0,0,0,0,0,0,0,0,0,0,120,60
terms='"shortest_contract_weeks": 3, "most_offers": 3'
sed 's/"terms": {/"promised_jobs": ['"$promised"'], &'"$terms"', /' \
  "$project/examples/large.json" | "$PROGRAM" - --seasons 16 > out
jobs=$(sed '1,/^Recommended: /d; /^$/,$d' out | awk 'NR > 1 { print $2 }' | paste -sd, -)
[ "$jobs" = 200,200,200,200,200,287,287,287,287,287,287,287,146,146 ]
