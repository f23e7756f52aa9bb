# Notes

## Open questions
None.

## Rules that must always hold
1. Every bin is counted once: as picked, spoiled or still on the tree.
2. A season that's played in a SIMD lane ends exactly as a plain run of it does.
3. Nothing is picked before it's ripe, or during rain.
4. The crew always goes to the most urgent ripe block.
5. Every picker is paid the guaranteed hours every week, and never less than they worked. So no
   offer's sure or average pay is below its guaranteed pay.
6. Some plan is always recommended. That plan, and every plan that the search proposes, is allowed:
   it fits the beds, has no contract under `shortest_contract_weeks`, has no more offers than
   `most_offers`, and has at least the `promised_jobs` in every week.
7. In every week, the offers that cover it add up to exactly the recommended plan's jobs.
8. A `promised_jobs` of all zeros gives exactly the same report as promising nothing.
9. Each warning is given exactly when its rule says, and once at most. It never changes the report
   or the exit code.

## Other rules
These are the ones that neither SPEC.md nor README.md gives.

### A season
- A week's first `days_per_week` days are its working days. A rainy day is lost whole, and isn't
  made up on a day off.
- The crew never skips a block that isn't worth picking. To skip one, leave it out of the file.
- Moving between blocks takes no time.
- A shift moves a window without changing its length, and small shifts are the likeliest.
- The whole crew works the same hours, and an hour that's begun is paid in full. There's no
  overtime rate or piece rate.
- Only full bins count. Work on a part-filled bin goes to whichever block is picked next. It's
  dropped at the end of the week, or of a dry working day that leaves no ripe fruit.
- Any day that the crew works is a day of learning, even if it fills no bin. The daily gain is
  rounded up to a thousandth of a bin an hour.

### Jobs and offers
- When a crew shrinks the newest jobs end, filled or not, and when it grows again they go to
  beginners. So for contracts, each week's jobs are numbered from the oldest.
- A job that waits for a replacement still needs a bed, and doesn't split its contract.
- A contract that's ended by the harvest's last week can be too short, like any other.
- A season's hours for an offer are the sum of its weeks' paid hours, and a week in which no job is
  filled counts at the guarantee. Sure pay goes by those sums, and not by each week's sure hours.
- A `promised_jobs` that's null is refused.

### The report
- Plans are compared to the cent. A tie goes to the plan with more sure hours, and then to the first
  listed.
- A plan that the search finds is left out if it's the same as one that's already listed.
- A plan with the name of an earlier one, apart from case, is shown with a number: `balanced (2)`.
- A plan's marks are printed in the order that README.md lists them.
- Each amount is printed rounded to a whole unit, so a total can differ from the sum of its columns
  by one.
- The bins lost are rounded once, so they can differ from the sum of the blocks' rounded figures.
- Offers are listed by first week, and then longest first. A plan that hires nobody has
  `Offers: none`.
- Each of an offer's figures is rounded only once: pay to a whole unit, and hours to a tenth.

### Warnings
- A run whose report can't be written in full isn't a refused one. Part of the report may have been
  read, so its warnings still follow the error.
- The warning about windows goes by the dates alone, so rain and how unlikely a shift is make no
  difference. The block that it names is the first such one in the file.
