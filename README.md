# Harvest crew sizing

A command that tells an orchard how many pickers to hire for each week. It plays a thousand seasons
of ripening, rain and turnover, 16 at a time in SIMD lanes, and compares hiring plans by fruit lost,
wage cost and the paid hours that workers can count on. It turns the best plan into job offers.

    stet build -o tmp/crew
    tmp/crew examples/orchard.json
    tmp/crew examples/orchard.json --seasons 10000 --seed 7

The first run's report has this table. It goes on to each plan's jobs by week, and then the
recommended plan by week, by block and as offers.

    Plan         Beds  Bins lost  Fruit lost    Wages  Hiring    Total  Bad year  Sure hours
    last year      20      891.6     204,224  119,707  15,143  339,074   498,134        32.9
    extra cabin    40       66.2      17,333  168,729  29,072  215,133   264,287        28.5  too few beds
    balanced       30       97.2      23,288  155,330  22,618  201,236   261,758        30.4  recommended
    lean           28      162.4      38,822  146,778  20,950  206,550   288,012        31.5
    cautious       34       58.8      14,006  166,032  25,516  205,553   247,213        29.1

The first two plans are the grower's. The program searches for the others: `balanced` aims at the
lowest total, and `lean` and `cautious` price lost fruit at half and at twice its value. All play
the same seasons, and the cheapest that's allowed is recommended. Figures are averages, but for
these two:

- **Bad year:** nine seasons in ten cost no more than this in total.
- **Sure hours:** in nine seasons in ten, a picker's average week pays at least this many hours.
  That's over the whole crew, so someone who is there for the quiet weeks may get less. In the table
  of weeks, it's for that week alone.

The report ends with the jobs to advertise:

    Offers, with the pay of one picker who stays throughout
    From             Until  Weeks  Jobs  Guaranteed pay  Sure pay  Average pay  Sure hours
    2027-08-23  2027-10-31     10     6           4,680     5,791        6,082        29.7
    2027-08-30  2027-10-31      9    15           4,212     5,304        5,572        30.2
    2027-08-30  2027-10-17      7     8           3,276     4,329        4,587        31.7
    2027-08-30  2027-10-10      6     1           2,808     3,646        4,025        31.1

A contract is one job's unbroken run of weeks, and contracts with the same dates make one offer.
Nine seasons in ten reach its sure pay, and its sure hours are that pay's hours a week. All are
rounded down.

A plan is allowed if it fits the beds, and keeps `shortest_contract_weeks`, `most_offers` and
`promised_jobs`. The search proposes only those. Your own are played as written, and marked with any
of `too few beds`, `jobs too short`, `too many offers` and `breaks a promise`.

If you've already given some people their dates, list the fewest jobs that each week may have:

    "promised_jobs": [12, 12, 12, 12, 12, 12, 12, 12, 8, 8]

They're part of the week's crew, with the same costs and pay as any other job, and count whether or
not they're filled. The search adds to them wherever that pays, or the terms call for it.

It exits with 2 for a wrong option or file, and with 3 if the report can't be written.

## Warnings
Some slips make a valid run with useless advice. Each gets one line on standard error, which begins
`crew: warning: `. They come after the report, in this order:

1. **A block can never be ripe.** Its window can't reach any day of the harvest's weeks, even when
   moved by all of the year's `shift_days` and its own. One day is enough, worked or not. The line
   names the first such block, counts them, and gives `first_day` and the harvest's last day. Look
   for a wrong year.
2. **Rain looks like fractions.** No chance in `rain_percent_by_week` is above 1, and some chance is
   above 0 and below 1. They're still read as percentages, so write 20 for 20%.
3. **There are fewer than 100 seasons.** With `--seasons` so low, the bad year, sure hours and sure
   pay can't be relied on. Don't put them in a job offer.

A warning never changes the report or the exit code, even if it can't be written. A run that's
refused has none.

## The orchard file
Start from [examples/orchard.json](examples/orchard.json). Fields marked * can be left out.

| Field | Meaning |
|-|-|
| `first_day` | The day that the first week starts |
| `beds` | How many pickers can be housed, up to 5,000 |
| `weather.rain_percent_by_week` | The chance that a day is rained off. Give one for each week of the harvest, up to 52 |
| `weather.spell_percent`* | The chance that a day carries on the wet or dry spell of the day before |
| `weather.shift_days`* | How far an early or a late year can move all the windows |
| `terms.days_per_week`, `hours_per_day` | The most that the crew works. Hours are whole numbers |
| `terms.guaranteed_hours` | The hours that each picker is paid each week, whatever the weather. A whole number |
| `terms.hourly_wage`, `cost_per_hire`* | What an hour and a new picker cost |
| `terms.shortest_contract_weeks`* | No contract may be shorter. From 1 to the weeks of the harvest |
| `terms.most_offers`* | No plan may have more offers. From 1 to 52 |
| `pickers.starting_bins_per_hour`, `full_bins_per_hour` | A beginner's speed and the top speed, up to 10 |
| `pickers.days_to_full_speed` | The days of picking that it takes to get from one to the other |
| `pickers.weekly_quit_percent` | The chance that a picker leaves at the end of a week |
| `pickers.weeks_to_replace` | How long their job then stays empty. Planned jobs are filled on time whatever this is, since you recruit for them months ahead |
| `blocks[].name`, `bins`, `bin_value` | Each block's crop, and what a lost bin costs. Up to 1,000 blocks of a million bins |
| `blocks[].ripe_from`, `ripe_until` | Its likely window. What's unpicked after the last day spoils, and the block that spoils first is the most urgent |
| `blocks[].shift_days`* | How far its window can move, on top of the year's shift |
| `promised_jobs`* | The fewest jobs that each week may have. Give a whole number for every week of the harvest, from 0 to `beds` |
| `plans`* | Your own plans to compare, each with a `name` and a `crew` size for every week |

## What's proved, and what's tested
The report's figures come from the plain run, which plays one season at a time. Most of the proofs
are about that. The SIMD lanes, which the search goes by, are checked against it.

**Proved of every season in the plain run:**
- Each block's picked, spoiled and unpicked bins add up to its crop. Unpicked fruit has spoiled if
  its window has closed, and is otherwise still on the tree.
- Fruit is picked only within its window, on a dry working day, and never while a more urgent block
  has ripe fruit left. A season keeps only totals, so the claim is that days which follow these
  rules add up to each block's and each week's bins ([src/diary.stet](src/diary.stet)).
- Each window is the grower's, moved no further than the shifts allow. The most urgent block is the
  one that spoils first, then the one with the higher `bin_value`, and then the first listed.
- If ripe fruit is left after a dry working day, the crew has picked at least what as many beginners
  would. Over a week it never beats full speed, and its hours fit in the dry working days. The exact
  pace and hours are only tested.
- However slow the pickers are, they go out to ripe fruit on a dry working day, work until the day
  or the fruit runs out, and get faster. This is proved of each day, and not of the week's totals.
- A week pays the guarantee or the hours worked, whichever is more, and the season's wages are those
  hours for each picker. Every unpicked bin is charged for.
- No week has more pickers than jobs. How many it does have is only tested.

**Proved of each plan's figures:**
- They count as many seasons as were asked for, and each bin once in each. A block's three averages
  add up to its crop. They and the bins lost are each within a tenth of a bin of the true average.
- Lost fruit, wages and hiring are the averages of the seasons' bills, to the cent. The wages cover
  the guarantee for the jobs that are shown as filled, apart from rounding, and no sure hours are
  under it.
- The recommended plan is allowed: it fits the beds and keeps the promises in every week, and has
  neither too short a contract nor too many offers. So is every plan that the search proposes.
- Some plan is always recommended, and no allowed plan in the report is cheaper. One that isn't in
  the report may be.

**Proved of the offers:**
- They have the weeks of the recommended plan's contracts, each once and in order. In every week,
  those that cover it add up to exactly the plan's jobs.
- Guaranteed pay is the guarantee for all the weeks, rounded down. Sure and average pay are never
  below it.
- Average pay is the seasons' average, rounded down, and at most one season in ten pays less than
  the sure pay. Both go by the hours that were recorded for each season. It's only tested that those
  are the hours that the season paid, that sure pay is as high as it can be, and that sure hours
  match it.

**Proved of the warnings:**
- Each is chosen exactly when its rule says, once at most and in order.
- None is printed until the report has been written, or has failed to be.

These proofs end at the figures. It's only tested that each plan is handed its own seasons' results,
and that the tables print the right figures, dates and marks. No proof rules out a crash.

**Checked on every run,** which stops if the lanes and the plain run differ:
- Every season of every plan in the report is played by both.
- If the search billed a plan that's in the report, its bill is compared with those seasons'.
- Of all the seasons that the search bills, up to about one in 65,000 is replayed. A small run may
  have none, and a slip that's rare and only makes a better plan look dear could get past it.

**Only tested:**
- What the lanes compute. It's proved that seasons are grouped without losing one, and that each
  crew gets one branch, which skips only the weeks that it shares with the one before. The lanes are
  compared with the plain run on generated orchards up to the file's limits, and both with a model
  that goes hour by hour and picker by picker.
- That the lanes' floats stay exact and nothing wraps, since the prover can't show that a rounding
  is exact. Rounding work to bins is tried at every edge, and so is rounding it to hours in an F32.
  Each of the three limits on an F32 is tried at its edge, and a bill with everything at its limit.
- Reading the file, the odds of the draws, how fast pickers learn, turnover, hiring costs, the bad
  year, the other weekly averages, and which hours are the sure ones.
- That promising no jobs gives the same report as leaving `promised_jobs` out.
- That each warning is printed, with the right words, and leaves the report and the exit code alone.
- How good the search's plans are. It climbs from good plans to better ones, and tries random
  changes to find others, so it can miss the cheapest. It starts from your own plans too, so add any
  that you think it has missed.

### How much the search misses by
The recommended plan was compared with the cheaper of two slower searches' on 4,200 generated
orchards, which weren't used to tune it. About half had terms, and a quarter had promises. The dry
ones had no luck at all, and the others were played for 256 seasons.

| Orchards | Tried | Over 1% could be saved | Most saved, without terms | With terms |
|-|-:|-:|-:|-:|
| Dry, 3 to 12 weeks, one or two dear blocks | 1,500 | 0 | 0.2% | 0.3% |
| Dry, 3 to 12 weeks, up to 7 blocks | 1,500 | 0 | 0.6% | 0.4% |
| Dry, 13 to 26 weeks, up to 12 blocks | 200 | 1 | 1.0% | 0.6% |
| Rain, shifts and quitting, 3 to 12 weeks | 1,000 | 0 | 0.2% | 1.0% |

These figures aren't limits. After 12,000 tries at tuning a dry orchard to defeat the search, 21%
could be saved on one. `lean` and `cautious` are searched for less hard: on 1,200 dry orchards, up
to 7% could be saved at their own prices.

## Speed
On four cores with AVX-512, the example takes 0.09 s. [examples/large.json](examples/large.json) has
100 blocks, 14 weeks and about 300 pickers. Its 2,000 seasons take about 0.85 s and 22 MB, and
about twice as long with AVX2.

The time grows with the seasons and the cube of the weeks, and less with the crew. A whole year with
1,000 blocks and 5,000 beds takes 12 s for 64 seasons. Memory grows with the seasons, and is higher
if there are thousands of beds or the windows differ greatly in length. For a quicker, rougher
answer, lower `--seasons`. That doesn't shorten the annealing, which takes 0.03 s of the example's
time and 7 s of that year's.

A term that could rule out a plan adds a second search. With both terms, the examples took about
half as long again. That whole year takes 30 s and 220 MB, and other years have taken up to ten
times as long as without terms.

Promises alone add no time. With a term too, a year whose promises jumped about from week to week
took up to 80 s, or ten times as long as without them.

## The code
In src/, `orchard` reads the file and `season` draws the luck. `plain` and `crop` define a season's
rules, and `lanes` is their vector version, with these to help it:

- `calendar` lets a lane keep one count of ripe bins, and still tell which blocks spoil.
- `turnover` counts pickers by how long they've stayed, from a bit for each job.
- `crew_tree` finds the weeks and jobs that plans share, so that those are played once.
- `grouping` puts seasons that lose fruit at the same times in the same batch.
- `rows` has the vectors, and the floats that hold whole numbers.

`simulator` runs them on all cores for `search`, which proposes plans, and for `advice`, which
chooses one by the `summary` of its `ledger`. `offers` finds a crew's offers, `faults` says whether
it's allowed, and `pay` what each offer pays. `reshape` is the part of the search that keeps the
terms, by trying `edits` to the offers, and `annealing` makes random ones to find crews that no
climb leads to. `report` lays out the tables, and `warnings` spots the slips. `diary` and
src/proofs/ are only for the prover.

hourly.tests and plain_search.tests keep the season and the search without their tuning, for the
tests to compare with. The annealing and the search within the terms are compared with every allowed
plan of some small orchards instead. A small edit to `lanes` can stop its day from being vectorized,
with no warning, so time both the large example and one with 5,000 beds afterward.
