# Harvest crew sizing

A command that tells an orchard how many pickers to hire for each week. It plays a thousand seasons
of ripening, rain and turnover, 16 at a time in SIMD lanes, and compares hiring plans by fruit lost,
wage cost and the paid hours that workers can count on.

    stet build -o tmp/crew
    tmp/crew examples/orchard.json
    tmp/crew examples/orchard.json --seasons 10000 --seed 7

The first run's report has this table. It goes on to each plan's jobs by week, and then the
recommended plan by week and by block.

    Plan         Beds  Bins lost  Fruit lost    Wages  Hiring    Total  Bad year  Sure hours
    last year      20      891.5     204,224  119,707  15,143  339,074   498,134        32.9
    extra cabin    40       66.3      17,333  168,729  29,072  215,133   264,287        28.5  too few beds
    balanced       30       97.2      23,288  155,330  22,618  201,236   261,758        30.4  recommended
    lean           28      162.2      38,822  146,778  20,950  206,550   288,012        31.5
    cautious       34       58.7      14,006  166,032  25,516  205,553   247,213        29.1

The first two plans are the grower's. The program searches for the others: `balanced` aims at the
lowest total, and `lean` and `cautious` price lost fruit at half and at twice its value. All play
the same seasons, and the cheapest that fits the beds is recommended. Figures are averages, but for
these two:

- **Bad year:** nine seasons in ten cost no more than this in total.
- **Sure hours:** in nine seasons in ten, a picker's average week pays at least this many hours. In
  the table of weeks, it's for that week alone.

It exits with 2 for a wrong option or file, and with 3 if the report can't be written.

## The orchard file
Start from [examples/orchard.json](examples/orchard.json). Fields marked * can be left out.

| Field | Meaning |
|-|-|
| `first_day` | The day that the first week starts |
| `beds` | How many pickers can be housed, up to 5,000 |
| `weather.rain_percent_by_week` | The chance that a day is rained off. Give one for each week of the harvest, up to 52 |
| `weather.spell_percent`* | The chance that a day carries on the wet or dry spell of the day before |
| `weather.shift_days`* | How far an early or a late year can move all the windows |
| `terms.days_per_week`, `hours_per_day` | The most that the crew works |
| `terms.guaranteed_hours` | The hours that each picker is paid each week, whatever the weather |
| `terms.hourly_wage`, `cost_per_hire`* | What an hour and a new picker cost |
| `pickers.starting_bins_per_hour`, `full_bins_per_hour` | A beginner's speed and the top speed, up to 10 |
| `pickers.days_to_full_speed` | The days of picking that it takes to get from one to the other |
| `pickers.weekly_quit_percent` | The chance that a picker leaves at the end of a week |
| `pickers.weeks_to_replace` | How long their job then stays empty |
| `blocks[].name`, `bins`, `bin_value` | Each block's crop, and what a lost bin costs. Up to 1,000 blocks of a million bins |
| `blocks[].ripe_from`, `ripe_until` | Its likely window. What's unpicked after the last day spoils, and the block that spoils first is the most urgent |
| `blocks[].shift_days`* | How far its window can move, on top of the year's shift |
| `plans`* | Your own plans to compare, each with a `name` and a `crew` size for every week |

## What's proved, and what's tested
Proved:
- The plan that's chosen never has more jobs in a week than there are beds. Given each plan's
  figures, one is chosen whenever any fits, and none that fits is cheaper.
- In the plain run, which plays one season at a time, each block's picked, spoiled and unpicked bins
  add up to its crop. Rounding a block's averages for the report keeps that sum.
- In the plain run, each week's paid hours are at least the guarantee and at least the hours worked.
- In the plain run, a day's picking takes nothing in the rain or outside a block's window. Of the
  blocks that it's handed, it takes nothing from one while another that's ranked ahead has ripe
  fruit left. Ranking the blocks, and handing each day its weather and the blocks that are in
  season, are only tested.

Checked on every run: each season of each plan in the report is replayed by the plain run, and the
program stops if a lane differs. The lanes and the plain run are also tested against a model that
goes hour by hour and picker by picker, on generated orchards, and the lanes are tested at the
file's limits. That they match isn't proved, and nor is it that the lanes' floats stay exact.

Only tested: reading the file, the random draws, learning and turnover, turning hours and bins into
money, the averages, the printed report and the search. The search climbs from good plans to better
ones, so it can miss the very cheapest.

## Speed
On four cores with AVX-512, the example takes 0.04 s. [examples/large.json](examples/large.json) has
100 blocks, 14 weeks and about 300 pickers. Its 2,000 seasons take about 0.45 s and 21 MB, or 0.9 s
with AVX2.

The time grows with the seasons and the cube of the weeks, and less with the crew. A whole year with
1,000 blocks and 5,000 beds takes 8 s for 64 seasons. Memory grows with the seasons, and is higher
if there are thousands of beds or the windows differ greatly in length. For a quicker, rougher
answer, lower `--seasons`.

## The code
In src/, `orchard` reads the file and `season` draws the luck. `plain` and `crop` define a season's
rules, and `lanes` is their vector version, with these to help it:

- `calendar` lets a lane keep one count of ripe bins, and still tell which blocks spoil.
- `turnover` counts pickers by how long they've stayed, from a bit for each job.
- `crew_tree` finds the weeks and jobs that plans share, so that those are played once.
- `grouping` puts seasons that lose fruit at the same times in the same batch.
- `rows` has the vectors, and the floats that hold whole numbers.

`simulator` runs them on all cores for `search`, which proposes plans, and for `advice`, which
chooses one by the `summary` of its `ledger`. `report` lays out the tables.

hourly.tests and plain_search.tests keep the season and the search as they were before tuning, for
the tests to compare with. A small edit to `lanes` can stop its day from being vectorized, with no
warning, so time both the large example and one with 5,000 beds afterward.
