# Harvest crew sizing

An apple grower has to offer seasonal jobs months before the fruit is ready. This command tells the
grower how many pickers to hire for each week. It reads a file that describes the orchard, and plays
a thousand possible seasons of ripening, rain and pickers who quit. Then it compares hiring plans by
the fruit that they lose, what they cost and the paid hours that workers can count on. It turns the
best plan into job offers.

## Running it
Build the program, and run it on the example orchard:

    stet build -o tmp/crew
    tmp/crew examples/orchard.json

Give `-` in place of the file's name to read the orchard from standard input:

    tmp/crew - --seasons 10000 --seed 7 < examples/orchard.json

| Option | What it does | Limits | Default |
|-|-|-|-|
| `--seasons N` | Sets how many seasons are played | 1 to 100,000 | 1,000 |
| `--seed N` | Chooses which seasons are drawn | Any signed 64-bit whole number | 1 |

The same file and options always give the same report. The program exits with 0 once the report is
written, with 2 if it refuses an option or the file, and with 3 if the report can't be written.

## Reading the report
A *plan* says how many jobs there are in each week. The first command above compares five:

    Plan         Beds  Bins lost  Fruit lost    Wages  Hiring    Total  Bad year  Sure hours
    last year      20      891.6     204,224  119,707  15,143  339,074   498,134        32.9
    extra cabin    40       66.2      17,333  168,729  29,072  215,133   264,287        28.5  too few beds
    balanced       30       97.2      23,288  155,330  22,618  201,236   261,758        30.4  recommended
    lean           28      162.4      38,822  146,778  20,950  206,550   288,012        31.5
    cautious       34       58.8      14,006  166,032  25,516  205,553   247,213        29.1

The first two plans are the grower's own, from the file. The program searches for the others.
`balanced` aims at the lowest total, and `lean` and `cautious` aim at what would be the lowest if
lost fruit were worth half or twice as much. Every plan plays the same seasons.

The total adds up lost fruit, wages and hiring. A bin counts as lost if it has spoiled, or is still
on the tree after the last week. The figures are averages over the seasons, except for these two:

- **Bad year:** nine seasons in ten cost no more than this in total.
- **Sure hours:** in nine seasons in ten, a picker's average week pays at least this many hours.
  That's over the whole crew, so someone who is there for the quiet weeks may get less. In the table
  of weeks, it's for that week alone.

The report goes on to each plan's jobs by week, and then shows the recommended plan by week and by
block. It ends with the jobs to advertise:

    Offers, with the pay of one picker who stays throughout
    From             Until  Weeks  Jobs  Guaranteed pay  Sure pay  Average pay  Sure hours
    2027-08-23  2027-10-31     10     6           4,680     5,791        6,082        29.7
    2027-08-30  2027-10-31      9    15           4,212     5,304        5,572        30.2
    2027-08-30  2027-10-17      7     8           3,276     4,329        4,587        31.7
    2027-08-30  2027-10-10      6     1           2,808     3,646        4,025        31.1

A *contract* is one job's unbroken run of weeks, and contracts with the same dates make one *offer*.
Nine seasons in ten pay at least an offer's sure pay. Its sure hours are the hours a week that earn
that pay. All of these figures are rounded down.

### Which plans are allowed
The program recommends the allowed plan with the lowest total. A plan is *allowed* if it fits the
beds, keeps the promised jobs and keeps two *terms* that the file may set. The search proposes only
allowed plans. Your own are played as written, and get a mark for each rule that they break:

- `too few beds` means that some week has more jobs than `beds`.
- `jobs too short` means that a contract is shorter than the term `shortest_contract_weeks`.
- `too many offers` means that the plan has more offers than the term `most_offers`.
- `breaks a promise` means that some week has fewer jobs than `promised_jobs`.

If you've already given some people their dates, list the fewest jobs that each week may have:

    "promised_jobs": [12, 12, 12, 12, 12, 12, 12, 12, 8, 8]

Those jobs are part of the week's crew, with the same costs and pay as any other, and they count
whether or not they're filled. They needn't keep the terms by themselves. The search adds to them
wherever that pays, or the terms call for it.

## Warnings
Some slips make a valid run with useless advice. Each gets one line on standard error, which begins
`crew: warning: `. They come after the report, in this order:

1. **A block can never be ripe.** Its window can't reach any day of the harvest's weeks, even when
   moved by all of the year's `shift_days` and its own. One day is enough, worked or not. The line
   names the first such block, counts them, and gives `first_day` and the harvest's last day. Look
   for a wrong year.
2. **Rain looks like fractions.** No chance in `rain_percent_by_week` is above 1, and some chance is
   above 0 and below 1. They're still read as percentages, so write 20 for 20%.
3. **There are fewer than 100 seasons.** With `--seasons` so low, the bad year, sure hours and sure
   pay can't be relied on. Don't put them in a job offer.

A warning never changes the report or the exit code, even if it can't be written. A run that's
refused has none.

## The orchard file
The file is JSON, and [examples/orchard.json](examples/orchard.json) is a good one to start from.
Fields marked * can be left out. A field that isn't listed here is refused.

| Field | Meaning |
|-|-|
| `first_day` | The day that the first week starts. Every week starts on that weekday |
| `beds` | How many pickers can be housed, up to 5,000 |
| `weather.rain_percent_by_week` | The chance that a day is rained off. Give one for each week of the harvest, up to 52 |
| `weather.spell_percent`* | The chance that a day carries on the wet or dry spell of the day before |
| `weather.shift_days`* | How far an early or a late year can move all the windows |
| `terms.days_per_week`, `hours_per_day` | The most that the crew works. Hours are whole numbers |
| `terms.guaranteed_hours` | The whole hours that each picker is paid each week, whatever the weather. A busy week never makes up for a wet one |
| `terms.hourly_wage`, `cost_per_hire`* | What an hour and a new picker cost |
| `terms.shortest_contract_weeks`* | No contract may be shorter. From 1 to the weeks of the harvest |
| `terms.most_offers`* | No plan may have more offers. From 1 to 52 |
| `pickers.starting_bins_per_hour`, `full_bins_per_hour` | A beginner's speed and the top speed, up to 10 |
| `pickers.days_to_full_speed` | The days of picking that it takes to get from one to the other |
| `pickers.weekly_quit_percent` | The chance that a picker leaves at the end of a week, with that week's full pay |
| `pickers.weeks_to_replace` | How long their job then stays empty. Planned jobs are filled on time whatever this is, since you recruit for them months ahead |
| `blocks[].name`, `bins`, `bin_value` | Each block's crop, and what a lost bin costs. Up to 1,000 blocks of a million bins |
| `blocks[].ripe_from`, `ripe_until` | Its likely window, which may lie outside the harvest's weeks. What's unpicked after its last day spoils |
| `blocks[].shift_days`* | How far its window can move, on top of the year's shift |
| `promised_jobs`* | The fewest jobs that each week may have. Give a whole number for every week of the harvest, from 0 to `beds` |
| `plans`* | Your own plans to compare, each with a `name` and a `crew` size for every week |

## How it works
A season is played day by day. On each dry working day, the crew goes to the most urgent block that
has ripe fruit. That's the one that spoils first, then the one with the higher `bin_value`, and then
the first listed. The program has two ways to play a season, which have to agree:

- The **plain run** plays one season at a time. The report's figures come from it.
- The **lanes** play 16 seasons side by side, one in each lane of the processor's vector (SIMD)
  instructions. They're far faster, so the search goes by them.

A plan's **bill** is what its lost fruit, wages and hiring cost over the seasons. The search works
out the bills of thousands of plans, in three stages:

1. It **climbs**, which means that it keeps making small changes to a plan for as long as one of
   them lowers the cost. It starts from your own plans, and from crews that stay the same size.
2. If the terms could rule out a plan, it climbs again among the plans that keep them.
3. It **anneals**, which means that it changes a plan at random, and at first accepts changes that
   cost more. That finds plans that no climb leads to. It climbs again from any that's the best yet.

## What's proved, and what's tested
A rule that's *proved* has been shown by the compiler to hold for every input. One that's *tested*
has been tried on chosen and generated inputs. Most of the proofs are about the plain run, and the
lanes are checked against it. No proof rules out a crash.

### Proved of every season in the plain run
- Each block's picked, spoiled and unpicked bins add up to its crop. Unpicked fruit has spoiled if
  its window has closed, and is otherwise still on the tree.
- Fruit is picked only within its window, on a dry working day, and never while a more urgent block
  has ripe fruit left. A season keeps only totals. So the proof shows that each block's and each
  week's bins can be reached by days that follow these rules ([src/diary.stet](src/diary.stet)).
- Each window is the grower's, moved no further than the shifts allow. The blocks are ranked by
  urgency as described above.
- If ripe fruit is left after a dry working day, the crew has picked at least as much as the same
  number of beginners would. Over a week it never beats full speed, and its hours fit in the dry
  working days. Its exact pace and hours are only tested.
- However slow the pickers are, they go out to ripe fruit on a dry working day. They work until the
  day or the fruit runs out, and get faster until they reach full speed. This is proved of each day,
  and not of the week's totals.
- A week pays the guarantee or the hours worked, whichever is more, and the season's wages are those
  hours for each picker. Every unpicked bin is charged for.
- No week has more pickers than jobs. How many it does have is only tested.

### Proved of each plan's figures
- They count as many seasons as were asked for, and each bin once in each season. A block's three
  averages add up to its crop. Those averages and the bins lost are each within a tenth of a bin of
  the true average.
- Lost fruit, wages and hiring are the averages of the seasons' costs, to the cent. Apart from
  rounding, the wages cover the guarantee for the jobs that are shown as filled. Sure hours are
  never under the guarantee.
- The recommended plan is allowed, and so is every plan that the search proposes.
- Some plan is always recommended, and no allowed plan in the report is cheaper. A plan that isn't
  in the report may be cheaper.

### Proved of the offers
- The offers have the dates of the recommended plan's contracts, each once and in order. In every
  week, the offers that cover it add up to exactly the plan's jobs.
- Guaranteed pay is the guarantee for all of an offer's weeks, rounded down. Sure and average pay
  are never below it.
- Average pay is the seasons' average, rounded down, and at most one season in ten pays less than
  the sure pay. These two proofs trust the program's record of each season's paid hours. Making that
  record is only tested.

### Proved of the warnings
- Each warning is chosen exactly when its rule says, once at most and in order.
- None is printed until the report has been written, or writing it has failed.

### Checked on every run
The program stops if any of these checks finds that the lanes and the plain run differ.

- Every season of every plan in the report is played in both ways.
- If the search worked out the bill of a plan in the report, that bill is compared with the plain
  run's.
- Of all the seasons that the search plays, up to about one in 65,000 is played by the plain run
  too. A small run may have no such season. So a rare mistake that only makes a better plan look
  dear could go unnoticed.

### Only tested
- **What the lanes compute.** They're compared with the plain run on generated orchards up to the
  file's limits. Both are compared with the *hourly model*, a slow and simple version that goes hour
  by hour and picker by picker. Two steps that prepare the lanes' work are proved. Grouping the
  seasons loses none of them, and each crew is set to play every week that it doesn't share with the
  crew before it.
- **That the lanes' numbers stay exact, and never overflow.** The lanes keep whole numbers in
  floats, and the prover can't show that a rounding is exact. The tests try rounding work to bins at
  every edge, and rounding it to hours at every edge of the smaller float, F32. They also try each
  of the three limits on using an F32, and a bill with everything at its limit.
- **The details of a season.** These are reading the file, the odds of the draws, how fast pickers
  learn, who quits and is replaced, and what hiring costs.
- **The other figures.** These are the bad year, the weekly averages other than filled jobs, and the
  exact sure hours. For an offer, only tests show that sure pay is as high as it can be, and that
  sure hours match it.
- **Putting the report together.** Tests show that each plan gets the results of its own seasons,
  and that the tables print the right figures, dates and marks.
- **Promising no jobs.** A list of zeros gives the same report as leaving `promised_jobs` out.
- **Printing the warnings.** Each has the right words, and leaves the report and the exit code
  alone.
- **How good the search's plans are.** The search can miss the cheapest plan. It starts from your
  own plans too, so add any that you think it has missed.

To run the proofs, use `stet prove`. To run the tests, use `stet test --scripts`.

### How much the search misses by
The recommended plan was compared with the best that two slower searches found, on 4,200 generated
orchards that weren't used to tune the search. About half had terms, and a quarter had promises. The
dry ones had no luck at all, and the others were played for 256 seasons.

| Orchards | Tried | Over 1% could be saved | Most saved, without terms | With terms |
|-|-:|-:|-:|-:|
| Dry, 3 to 12 weeks, one or two dear blocks | 1,500 | 0 | 0.2% | 0.3% |
| Dry, 3 to 12 weeks, up to 7 blocks | 1,500 | 0 | 0.6% | 0.4% |
| Dry, 13 to 26 weeks, up to 12 blocks | 200 | 1 | 1.0% | 0.6% |
| Rain, shifts and quitting, 3 to 12 weeks | 1,000 | 0 | 0.2% | 1.0% |

These figures aren't limits. After 12,000 tries at tuning a dry orchard to defeat the search, 21%
could be saved on one. `lean` and `cautious` are searched for less hard: on 1,200 dry orchards, up
to 7% could be saved at their own prices.

## Speed
On four cores with AVX-512, the example takes 0.09 s. [examples/large.json](examples/large.json) has
100 blocks, 14 weeks and about 300 pickers. Its 2,000 seasons take about 0.85 s and 22 MB, and
about twice as long with AVX2.

The time grows with the seasons and the cube of the weeks, and less with the crew. A whole year with
1,000 blocks and 5,000 beds takes 12 s for 64 seasons. Memory grows with the seasons, and is higher
if there are thousands of beds or the windows differ greatly in length. For a quicker, rougher
answer, lower `--seasons`. That doesn't shorten the annealing, which takes 0.03 s of the example's
time and 7 s of that year's.

A term that could rule out a plan adds the search's second stage. With both terms, the examples took
about half as long again. That whole year takes 30 s and 220 MB, and other years have taken up to
ten times as long as without terms.

Promises alone add no time. With a term too, a year whose promises jumped about from week to week
took up to 80 s, or ten times as long as without them.

## The code
The modules are in src/. `main` is the command, `orchard` reads the file and `season` draws the
luck. `plain` and `crop` are the plain run, which defines a season's rules. `lanes` is their vector
version, and has these to help it:

- `calendar` lets a lane keep one count of ripe bins, and still tell which blocks spoil.
- `turnover` counts pickers by how long they've stayed, from a bit for each job.
- `crew_tree` finds the weeks and jobs that plans share, so that those are played once.
- `grouping` puts seasons that lose fruit at the same times in the same batch of 16.
- `rows` has the vectors, and the floats that hold whole numbers.

`simulator` lays out the seasons. Its part `billing` plays them for the search, and its part
`replay` plays them for the report, and records each plan's in a `ledger`.

`search` proposes plans, and its function `propose` lists the three stages. `within_terms` has what
the second stage adds to a climb, and `annealing` does the annealing. The ways to change a crew are
in src/changes/: `moves` for a climb, `offer_edits` for the second stage and `random_edits` for the
annealing. They all add or end jobs over `runs` of weeks.

`advice` chooses a plan by the `summary` of its ledger. `offers` finds a crew's offers, `faults`
says whether it's allowed, and `pay` says what each offer pays. `report` lays out the tables, and
`warnings` spots the slips. `diary` and src/proofs/ are only for the prover.

The hourly model is in hourly.tests, and plain_search.tests has the search without its tuning. Keep
them apart from the code that they check. The annealing and the search within the terms have no such
model, and are compared with every allowed plan of some small orchards instead.

A small edit to `lanes` can stop its day from being vectorized, with no warning. So after one, time
both the large example and an orchard with 5,000 beds.
