160 bins to pick, with 5 beds. Figures are averages over 99 seasons.

Plan      Beds  Bins lost  Fruit lost  Wages  Hiring  Total  Bad year  Sure hours
balanced     3        0.0           0  2,400     300  2,700     2,700        40.0  recommended

Bad year: nine seasons in ten cost no more than this in total.
Sure hours: in nine seasons in ten, a picker's average week pays at least this many hours.

Jobs in each plan
Week of     balanced
2027-09-06         0
2027-09-13         3
2027-09-20         1
2027-09-27         0

Recommended: balanced
Week of     Jobs  Filled  New hires  Bins picked  Hours worked  Sure hours
2027-09-06     0     0.0        0.0          0.0             -           -
2027-09-13     3     3.0        3.0        120.0          40.0          40
2027-09-20     1     1.0        0.0         40.0          40.0          40
2027-09-27     0     0.0        0.0          0.0             -           -

Block  Bins  Picked  Spoiled  On the tree
Gala    120   120.0      0.0          0.0
Fuji     40    40.0      0.0          0.0

Offers, with the pay of one picker who stays throughout
From             Until  Weeks  Jobs  Guaranteed pay  Sure pay  Average pay  Sure hours
2027-09-13  2027-09-26      2     1             600     1,200        1,200        40.0
2027-09-13  2027-09-19      1     2             300       600          600        40.0
