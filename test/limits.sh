#!/bin/sh
# Runs the built program at the orchard file's limits. The program checks its vector code against
# the plain run as it goes, so a lane that wrapped would end it with a panic.
set -eu

# Prints an orchard of $1 weeks, $2 blocks and $3 beds, with every other size and price at its limit.
orchard() {
  rain=$(yes 10 | head -n "$1" | paste -sd, -)
  block='{"name": "b", "bins": 1000000, "bin_value": 10000000, "shift_days": 365,'
  block="$block"' "ripe_from": "2027-01-01", "ripe_until": "2027-12-31"}'
  blocks=$(yes "$block" | head -n "$2" | paste -sd, -)
  cat <<END
{
  "first_day": "2027-01-01", "beds": $3, "blocks": [$blocks],
  "weather": {"rain_percent_by_week": [$rain]},
  "terms": {"days_per_week": 7, "hours_per_day": 24, "guaranteed_hours": 168,
            "hourly_wage": 10000000, "cost_per_hire": 10000000},
  "pickers": {"starting_bins_per_hour": 0.001, "full_bins_per_hour": 10, "days_to_full_speed": 1,
              "weekly_quit_percent": 1, "weeks_to_replace": 0}
}
END
}

# The search's time grows with the crew and the cube of the weeks, so those are tried apart.
orchard 52 10 10 | "$PROGRAM" - --seasons 17 > out
grep -q '^balanced  *10 .* recommended$' out

# The longest contract at the highest wage.
orchard 52 10 10 | sed 's/"terms": {/&"shortest_contract_weeks": 52, "most_offers": 1, /' |
  "$PROGRAM" - --seasons 17 > out
pay=87,360,000,000
tail -n 1 out | grep -q "^2027-01-01  2027-12-30  *52  *10  $pay  $pay  $pay  *168.0$"

# Every bed is promised in every other week, so one offer has to fill the weeks between too.
promised=$(yes 0,5000 | head -n 26 | paste -sd, -)
orchard 52 10 5000 | sed 's/"terms": {/"promised_jobs": ['"$promised"'], &"most_offers": 1, /' |
  "$PROGRAM" - --seasons 17 > out
tail -n 1 out | grep -q '^2027-01-08  2027-12-30  *51  *5000 '

orchard 4 1000 5000 | "$PROGRAM" - --seasons 17 > out
grep -q '^1,000,000,000 bins to pick' out
grep -q '^balanced  *5000 .* recommended$' out

# Each block's row adds up.
rows=$(awk '$1 == "b" && $2 == $3 + $4 + $5' out | wc -l)
[ "$rows" -eq 1000 ]

"$PROGRAM" "$(dirname "$0")/small.json" --seasons 100000 > out
sed 's/100,000 seasons/3 seasons/' out | diff "$(dirname "$0")/small.txt" -
