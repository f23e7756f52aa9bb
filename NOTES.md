# Notes

## Open questions
None.

## Rules that must always hold
1. Every bin is counted once: as picked, spoiled or still on the tree.
2. A season that's played in a SIMD lane ends exactly as a plain run of it does.
3. Nothing is picked before it's ripe, or during rain.
4. The crew always goes to the most urgent ripe block.
5. Every picker is paid the guaranteed hours every week, and never less than they worked.
6. A plan that needs more beds than there are, has a contract under `shortest_contract_weeks` or has
   more offers than `most_offers` is never recommended, and some plan always is.
7. In every week, the offers that cover it add up to exactly the recommended plan's jobs.
8. No offer's sure or average pay is below its guaranteed pay.
9. A plan that has fewer jobs than `promised_jobs`, in any week, is never recommended.
10. If `promised_jobs` is left out or is all zeros, the report is exactly what it would be if there
    were no such field.
11. Every plan that the search proposes keeps to the beds, the terms and the promises.
12. Each warning is given exactly when its rule says, and once at most.
13. A warning never changes the report or the exit code.

## Other rules
- The recommended plan is the allowed one with the lowest average of lost fruit, wages and hiring
  costs together. Sure hours only break a tie.
- The guarantee is by the week: a busy week never makes up for a wet one.
- Fruit that's still on the tree after the last week is counted apart, but priced as lost.
- The crew never skips a block that isn't worth picking. To skip one, leave it out of the file.
- A week starts on the weekday of `first_day`, and its first `days_per_week` days are the working
  days. A rainy day is lost whole, and isn't made up on a day off.
- Of blocks that spoil on the same day, the one with the higher `bin_value` is picked first, and
  then the one that's listed first. Moving between blocks takes no time.
- A shift moves a window without changing its length, and small shifts are the likeliest.
- A window may lie outside the weeks. If it closes before they begin, the block counts as spoiled,
  and if it opens after they end, as still on the tree.
- The whole crew works the same hours, and an hour that's begun is paid in full. There's no
  overtime rate or piece rate.
- Only full bins count. Work on a part-filled bin goes to whichever block is picked next. It's
  dropped at the end of the week, or of a dry working day that leaves no ripe fruit.
- Any day that the crew works is a day of learning, even if it fills no bin. The daily gain is
  rounded up to a thousandth of a bin an hour.
- Pickers quit only at the end of a week, so each has that week's whole guarantee.
- Planned jobs are filled on time. When a crew shrinks the newest jobs end, filled or not, and when
  it grows again they go to beginners.
- Every job needs a bed, even while it waits for a replacement.
- A plan that the search finds is left out if it's the same as one that's already listed.
- A plan with the name of an earlier one, apart from case, is shown with a number: `balanced (2)`.
- If plans tie on both cost and sure hours, the first listed is recommended.
- Plans are compared to the cent. Each amount is printed rounded to a whole unit, so a total can
  differ from the sum of its columns by one.
- The bins lost are rounded once, so they can differ from the sum of the blocks' rounded figures.
- A contract is one job's unbroken run of weeks, with each week's jobs numbered from the oldest.
  Quitting and replacing don't split it, and one that runs to the harvest's end can be too short.
- Contracts with the same first and last week make one offer. Offers are listed by first week, and
  then longest first. A plan that hires nobody has `Offers: none`, and is allowed unless a job is
  promised.
- The grower's plans are played as written. One that isn't allowed is marked with each reason, in
  this order: `too few beds, jobs too short, too many offers, breaks a promise`. The search's are
  all allowed.
- A season's hours for an offer are the sum of its weeks' paid hours, and a week in which no job is
  filled counts at the guarantee. Sure pay goes by those sums, and not by each week's sure hours.
- An offer's figures are each rounded down, once: pay to a whole unit, and hours to a tenth.
- It's the jobs that keep a promise, filled or not. A promised job is part of its week's crew, and is
  like any other.
- A promise of more jobs than there are beds is refused, since no plan could be recommended. So is a
  `promised_jobs` that's null or empty.
- Promises needn't keep the terms by themselves. The plan adds jobs to them until it does.
- A run whose report can't be written in full isn't a refused one. Part of the report may have been
  read, so its warnings still follow the error.
- The warning about windows goes by the dates alone. Rain, days off and how unlikely a shift is make
  no difference, and its first block is the first in the file.
