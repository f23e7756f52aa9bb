# Notes

## Open questions
- **How do the three measures weigh against each other?** The spec doesn't say. The plan that's
  recommended has the lowest average of lost fruit, wages and hiring costs together. The hours that
  workers can count on are shown for every plan, but only break a tie. To give them more weight,
  raise `guaranteed_hours`.
- **Is the guarantee by the week or by the season?** It's taken to be by the week, which is the
  better of the two for a picker: a busy week never makes up for a wet one.
- **Is fruit that's still on the tree after the last week lost?** It's counted apart from spoiled
  fruit, but priced as lost, since nobody is left to pick it.

## Rules that must always hold
1. Every bin is counted once: as picked, spoiled or still on the tree.
2. A season that's played in a SIMD lane ends exactly as a plain run of it does.
3. Nothing is picked before it's ripe, or during rain.
4. The crew always goes to the most urgent ripe block.
5. Every picker is paid the guaranteed hours every week, and never less than they worked.
6. A plan that needs more beds than there are is never recommended.

## Other rules
- A week starts on the weekday of `first_day`, and its first `days_per_week` days are the working
  days. A rainy day is lost whole, and isn't made up on a day off.
- Of blocks that spoil on the same day, the one with the higher `bin_value` is picked first, and
  then the one that's listed first. Moving between blocks takes no time.
- A shift moves a window without changing its length, and small shifts are the likeliest.
- A window may lie outside the weeks. If it closes before they begin, the block counts as spoiled,
  and if it opens after they end, as still on the tree.
- The whole crew works the same hours, and an hour that's begun is paid in full. There's no
  overtime rate or piece rate.
- Only full bins count. Work on a part-filled bin is kept until the ripe fruit or the week runs out.
- Any day that the crew works is a day of learning, even if it fills no bin. The daily gain is
  rounded up to a thousandth of a bin an hour.
- Pickers quit only at the end of a week, so each has that week's whole guarantee.
- Planned jobs are filled on time. When a crew shrinks the newest jobs end, and when it grows again
  they go to beginners.
- Every job needs a bed, even while it waits for a replacement.
- A plan that the search finds is left out if it's the same as one that's already listed.
- A plan with the name of an earlier one, apart from case, is shown with a number: `balanced (2)`.
- If plans tie on both cost and sure hours, the first listed is recommended.
- Plans are compared to the cent. Each amount is printed rounded to a whole unit, so a total can
  differ from the sum of its columns by one.
- The bins lost are rounded once, so they can differ from the sum of the blocks' rounded figures.
