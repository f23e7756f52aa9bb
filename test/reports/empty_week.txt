160 bins to pick, with 2 beds. Figures are averages over 3 seasons.

Plan  Beds  Bins lost  Fruit lost  Wages  Hiring  Total  Bad year  Sure hours
pair     2        0.0           0  1,600     200  1,800     1,800        40.0  recommended

Bad year: nine seasons in ten cost no more than this in total.
Sure hours: in nine seasons in ten, a picker's average week pays at least this many hours.

Jobs in each plan
Week of     pair
2027-09-06     2
2027-09-13     2
2027-09-20     2

Recommended: pair
Week of     Jobs  Filled  New hires  Bins picked  Hours worked  Sure hours
2027-09-06     2     2.0        2.0         80.0          40.0          40
2027-09-13     2     0.0        0.0          0.0             -           -
2027-09-20     2     2.0        2.0         80.0          40.0          40

Block  Bins  Picked  Spoiled  On the tree
Gala    160   160.0      0.0          0.0

Offers, with the pay of one picker who stays throughout
From             Until  Weeks  Jobs  Guaranteed pay  Sure pay  Average pay  Sure hours
2027-09-06  2027-09-26      3     2             600     1,000        1,000        33.3
