# Notes

## Open questions
- **How do the three measures weigh against each other?** The spec doesn't say. The plan that's
  recommended has the lowest average of lost fruit, wages and hiring costs together. The hours that
  workers can count on are shown for every plan, but only break a tie. To give them more weight,
  raise `guaranteed_hours`.
- **Is the guarantee by the week or by the season?** It's taken to be by the week, which is the
  better of the two for a picker: a busy week never makes up for a wet one.
- **Is fruit that's still on the tree after the last week lost?** It's counted apart from spoiled
  fruit, but priced as lost, since nobody is left to pick it.
- **May the crew skip a block that isn't worth picking?** It may not: it always goes to the block
  that spoils first. With 20 beds, and 2,000 bins of juice apples that spoil a day before 300 of
  Honeycrisp, it never gets to the Honeycrisp, so the advice is to hire nobody and lose 164,000.
  Skipping the juice would cost about 39,500 in all. For now, leave such a block out of the file.
- **When a crew shrinks, should its empty jobs end first?** The newest jobs end, filled or not, so a
  trained picker can be let go in the week that a replacement is hired. The example's recommended
  plan drops eight jobs in the week of 18 October, and still hires 0.8 pickers. Ending the empty
  jobs first would make shrinking plans a little cheaper.
- **Whose hours are a plan's sure hours?** They're the whole crew's average, so busy weeks count for
  more. With jobs of 1, 1, 1 and 50, they can be 38.8 when the picker who stays all four weeks
  averages 25. The other way is to show the job that does worst.

## Rules that must always hold
1. Every bin is counted once: as picked, spoiled or still on the tree.
2. A season that's played in a SIMD lane ends exactly as a plain run of it does.
3. Nothing is picked before it's ripe, or during rain.
4. The crew always goes to the most urgent ripe block.
5. Every picker is paid the guaranteed hours every week, and never less than they worked.
6. A plan that needs more beds than there are is never recommended.

## Other rules
- A week starts on the weekday of `first_day`, and its first `days_per_week` days are the working
  days. A rainy day is lost whole, and isn't made up on a day off.
- Of blocks that spoil on the same day, the one with the higher `bin_value` is picked first, and
  then the one that's listed first. Moving between blocks takes no time.
- A shift moves a window without changing its length, and small shifts are the likeliest.
- A window may lie outside the weeks. If it closes before they begin, the block counts as spoiled,
  and if it opens after they end, as still on the tree.
- The whole crew works the same hours, and an hour that's begun is paid in full. There's no
  overtime rate or piece rate.
- Only full bins count. Work on a part-filled bin goes to whichever block is picked next. It's
  dropped at the end of the week, or of a dry working day that leaves no ripe fruit.
- Any day that the crew works is a day of learning, even if it fills no bin. The daily gain is
  rounded up to a thousandth of a bin an hour.
- Pickers quit only at the end of a week, so each has that week's whole guarantee.
- Planned jobs are filled on time. When a crew shrinks the newest jobs end, and when it grows again
  they go to beginners.
- Every job needs a bed, even while it waits for a replacement.
- A plan that the search finds is left out if it's the same as one that's already listed.
- A plan with the name of an earlier one, apart from case, is shown with a number: `balanced (2)`.
- If plans tie on both cost and sure hours, the first listed is recommended.
- Plans are compared to the cent. Each amount is printed rounded to a whole unit, so a total can
  differ from the sum of its columns by one.
- The bins lost are rounded once, so they can differ from the sum of the blocks' rounded figures.
