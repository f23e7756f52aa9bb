160 bins to pick, with 5 beds. Figures are averages over 1,000 seasons.

Plan      Beds  Bins lost  Fruit lost  Wages  Hiring   Total  Bad year  Sure hours
balanced     0      160.0      16,000      0       0  16,000    16,000           -  recommended

Bad year: nine seasons in ten cost no more than this in total.
Sure hours: in nine seasons in ten, a picker's average week pays at least this many hours.

Jobs in each plan
Week of     balanced
2026-09-07         0
2026-09-14         0
2026-09-21         0
2026-09-28         0

Recommended: balanced
Week of     Jobs  Filled  New hires  Bins picked  Hours worked  Sure hours
2026-09-07     0     0.0        0.0          0.0             -           -
2026-09-14     0     0.0        0.0          0.0             -           -
2026-09-21     0     0.0        0.0          0.0             -           -
2026-09-28     0     0.0        0.0          0.0             -           -

Block  Bins  Picked  Spoiled  On the tree
Gala    120     0.0      0.0        120.0
Fuji     40     0.0      0.0         40.0

Offers: none
