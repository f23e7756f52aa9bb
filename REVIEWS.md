# Reviews
The search's bug in these two reviews has since been fixed, and the owner has settled their
questions. README.md says what holds today.

## 2027-01-07, at 94067f1
One bug was found, in the search. No figure in a report was found to be wrong.

### Bug: with no rain, the recommended plan can cost over three times as much as a plain one
**Input.** Run this with no options:

    {"first_day": "2027-09-06", "beds": 45,
     "weather": {"rain_percent_by_week": [0, 0, 0, 0, 0, 0, 0, 0]},
     "terms": {"days_per_week": 5, "hours_per_day": 8, "guaranteed_hours": 40, "hourly_wage": 15},
     "pickers": {"starting_bins_per_hour": 0.375, "full_bins_per_hour": 1.5, "days_to_full_speed": 3,
                 "weekly_quit_percent": 0, "weeks_to_replace": 0},
     "blocks": [
      {"name": "Gala", "bins": 202, "bin_value": 100, "ripe_from": "2027-09-13", "ripe_until": "2027-09-17"},
      {"name": "Fuji", "bins": 1579, "bin_value": 480, "ripe_from": "2027-10-18", "ripe_until": "2027-10-25"}]}

**The right answer** costs about 25,800, or less. The crew `[0, 5, 0, 0, 0, 0, 38, 0]` fits the beds
and picks every bin, for 43 weeks of pay at 600. Given it in `plans`, the program agrees, and
recommends it.

**What it did.** It showed one plan, and recommended it: `[0, 22, 22, 22, 22, 22, 22, 22]`, at
**92,400**. That pays 22 people for four weeks in which nothing is ripe. README.md allowed that the
search "can miss the very cheapest", but by 7% or 16% in its trials. Here 72% could be saved.

The same orchard, with one change each:

| Change | Recommended | A cheaper allowed plan |
|-|-|-|
| `"beds": 38` | 37,200, so seven more beds add 55,200 | 25,800, as above |
| `"promised_jobs": [0, 5, 0, 0, 0, 0, 0, 0]` | 92,400 | 25,800, as above |
| `"cost_per_hire": 600` | 105,600 | 51,600, with the same crew |
| `"shortest_contract_weeks": 2` | 84,600 | 42,000: `[0, 5, 5, 0, 0, 0, 30, 30]` |

**A second input,** with one block and no learning:

    {"first_day": "2027-09-06", "beds": 60, "weather": {"rain_percent_by_week": [0, 0, 0]},
     "terms": {"days_per_week": 5, "hours_per_day": 8, "guaranteed_hours": 40, "hourly_wage": 25},
     "pickers": {"starting_bins_per_hour": 1.5, "full_bins_per_hour": 1.5, "days_to_full_speed": 1,
                 "weekly_quit_percent": 0, "weeks_to_replace": 0},
     "blocks": [
      {"name": "Gala", "bins": 825, "bin_value": 480, "ripe_from": "2027-09-10", "ripe_until": "2027-09-20"}]}

Fourteen people pick 840 bins in the middle week, so `[0, 14, 0]` loses nothing and costs 14,000.
The program recommends `[9, 9, 15]`, at 33,000.

**How common it is.** Both inputs were tuned to make the miss large, and both misses go away at 1%
rain. Untuned, on 4,000 orchards with no luck, one or two dear blocks and a guarantee of 30 or 40
hours, over 7% could be saved on 40, and 35% at most. With rain and quitting, the most that was
found was 2% on 2,000 untuned orchards, and 7% by tuning.

### For the owner to decide
- **Should a plan be able to get around `weeks_to_replace`?** Planned jobs are always filled on
  time, so a plan can end its empty jobs and open them again a week later. In examples/orchard.json,
  set `weekly_quit_percent` to 20, `weeks_to_replace` to 10 and `cost_per_hire` to 100, and remove
  the plans. The advice is to go from 36 jobs to 6 in the week of 4 October, with fruit spoiling,
  and then to hire 30 people, though the file says that replacing one takes ten weeks.
- **Should a file whose fruit is never ripe in its weeks get a warning?** With last year's
  `first_day`, 2026-08-23, the example exits with 0 and recommends hiring nobody. All 5,600 bins are
  shown as lost, but nothing says why.
- **Is the time on long harvests acceptable?** With a term and promises, at the default 1,000
  seasons on four cores, a year of 1,000 blocks and 5,000 beds took 173 s. One of 26 weeks, 20 blocks
  and 5,000 beds, with no guarantee or hiring cost, took 81 s. Nothing is printed meanwhile.

### What was tried
- The 16 given cases, which all pass.
- 20,000 orchards with no luck, against a separate model. Every plan's costs and marks, and every
  offer, matched. No recommended plan broke the beds, a term or a promise, and promising all zeros
  changed no report. The cheapest plan was found by trying every one, or by annealing.
- The example with promises and heavy turnover, against a separate model with its own random draws.
  The averages, the bad year, the sure hours and the offers' pay were all within 1%.
- 5,000 orchards with fields at their limits. None crashed. One was stopped after 60 s: it had 5,000
  beds, a term, and everyone quitting every week.
- Bad lists of promises, repeated and misplaced fields, far dates, odd names, other encodings, a file
  cut short or given twice, a link, a folder, a full disk, one core, and a report piped back in.

## 2027-01-07, at b5f5013
A second review, of what the first left out. No new bug was found. The bug above is still open, and
its first input still gives 92,400.

### More on the open bug: the search misses with rain and quitting too
The misses are far smaller than in a dry orchard, but a cure should be tried on this one as well.

**Input.** It was tuned to make the miss large. Run it with no options:

    {"first_day": "2027-08-05", "beds": 12,
     "weather": {"rain_percent_by_week": [15, 15, 15, 15, 15, 15, 15, 15, 15, 15], "shift_days": 2},
     "terms": {"days_per_week": 5, "hours_per_day": 8, "guaranteed_hours": 12, "hourly_wage": 25,
               "shortest_contract_weeks": 2},
     "pickers": {"starting_bins_per_hour": 0.24, "full_bins_per_hour": 0.6, "days_to_full_speed": 5,
                 "weekly_quit_percent": 4, "weeks_to_replace": 1},
     "blocks": [
      {"name": "A", "bins": 92, "bin_value": 150, "ripe_from": "2027-09-09", "ripe_until": "2027-09-21"},
      {"name": "B", "bins": 116, "bin_value": 80, "ripe_from": "2027-08-13", "ripe_until": "2027-08-27", "shift_days": 3},
      {"name": "C", "bins": 244, "bin_value": 210, "ripe_from": "2027-09-16", "ripe_until": "2027-10-14"},
      {"name": "D", "bins": 47, "bin_value": 300, "ripe_from": "2027-08-28", "ripe_until": "2027-09-21", "shift_days": 3},
      {"name": "E", "bins": 142, "bin_value": 15, "ripe_from": "2027-09-30", "ripe_until": "2027-10-11", "shift_days": 3}]}

**The right answer** costs 28,234, or less. `[0, 3, 3, 3, 3, 9, 9, 9, 0, 0]` is allowed, and
gives up nearly all of the cheap block E. Given it in `plans`, the program recommends it.

**What it did.** It recommended `[0, 4, 4, 4, 4, 6, 6, 6, 6, 6]`, at **31,309**, which is 11% dearer.
It isn't the luck of the draw: the same happens on seven of seeds 1 to 8, and at 100,000 seasons.

**How common it is.** On 5,482 untuned orchards with rain and quitting, at 64 seasons, the search's
plan was over 1% dearer than annealing's on 23, and 9.4% at most. Most of the 5,482 had terms or
promises.

### For the owner to decide
- **Should a run of few seasons carry a warning?** README.md suggests lowering `--seasons` for a
  rougher answer. But the plan is judged on the very seasons that it was fitted to, and the report
  still says "nine seasons in ten". With `--seasons 10`, the example's bad year is 180,356, and 63%
  of fresh seasons cost more. One offer misses its sure pay in 57% of them. Over 20 seeds, the bad
  year was passed in 32% of fresh seasons at 10, in 12% at 64, and in 10% at the default.
- **Should the report show how bad the worst tenth is?** A rare, large loss doesn't reach the bad
  year, which can then be below the average. In the example with 60 beds, no guarantee and no hiring
  cost, the recommended plan's total is 147,182 and its bad year is 143,754. Both are as defined.
- **Should rain that's written as a fraction get a warning?** Give the example
  `[0.1, 0.1, 0.2, 0.2, 0.2, 0.2, 0.3, 0.3, 0.3, 0.3]`, and it's read as 0.1% to 0.3%. The advice is
  20 pickers at 157,261, and that crew costs 331,858 in the example's real weather.
- **Should half hours be allowed?** A 7.5-hour day and a 37.5-hour guarantee are refused, with a
  clear message. README.md doesn't say that they have to be whole.

### What was tried
- 300 orchards with rain, shifts and quitting, most with terms or promises, against a separate model
  with its own draws. The recommended plan's costs and its offers' average pay agreed within chance.
  No bad year, sure hours or sure pay was missed in more than one season in ten, beyond chance.
- 1,389 orchards with one thing changed at a time. Moving every date by centuries, multiplying every
  price by 1,000 and adding a plan of 5,000 jobs changed no figure that it shouldn't. Promising the
  recommended crew never cost more. More beds, no terms or extra plans cost up to 3.2% more.
- 873 odd orchards, with slow learning, long windows, up to 17 plans, and seasons on both sides of
  512, where the grouping begins. None crashed. Four of 24 to 28 weeks, with a term and extreme
  turnover, were stopped after 90 s, with four running at once.
- Times on 355 ordinary orchards of 12 to 20 weeks: 0.6 s at the median, and 11 s at most. The large
  example takes 36 s and 572 MB at 100,000 seasons.
- 105 orchards under valgrind, which has no AVX-512, and in both kinds of float. Each report was the
  same to the byte.
- Numbers with exponents, too many digits or quotes, other ways to write a date, bad terms, deep
  nesting, and options at their limits. Each was read rightly, or refused with exit 2.
