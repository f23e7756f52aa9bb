# Notes

## Open questions
- **How do the three measures weigh against each other?** The spec doesn't say. The plan that's
  recommended has the lowest average of lost fruit, wages and hiring costs together. The hours that
  workers can count on are shown for every plan, but only break a tie. To give them more weight,
  raise `guaranteed_hours`.
- **Is the guarantee by the week or by the season?** It's taken to be by the week, which is the
  better of the two for a picker: a busy week never makes up for a wet one.
- **Is fruit that's still on the tree after the last week lost?** It's counted apart from spoiled
  fruit, but priced as lost, since nobody is left to pick it.

## Rules that must always hold
1. Every bin is counted once: as picked, spoiled or still on the tree.
2. A season that's played in a SIMD lane ends exactly as a plain run of it does.
3. Nothing is picked before it's ripe, or during rain.
4. The crew always goes to the most urgent ripe block.
5. Every picker is paid the guaranteed hours every week, and never less than they worked.
6. A plan that needs more beds than there are is never recommended.
