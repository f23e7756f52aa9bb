200 bins to pick, with 3 beds. Figures are averages over 3 seasons.

Plan    Beds  Bins lost  Fruit lost  Wages  Hiring  Total  Bad year  Sure hours
rush       3        0.0           0  2,000     250  2,250     2,250        40.0  jobs too short
sprawl     4       40.0       4,000  2,600     300  6,900     6,900        26.0  too few beds, jobs too short, too many offers
stairs     3        0.0           0  3,000     250  3,250     3,250        30.0  recommended

Bad year: nine seasons in ten cost no more than this in total.
Sure hours: in nine seasons in ten, a picker's average week pays at least this many hours.

Jobs in each plan
Week of     rush  sprawl  stairs
2027-09-06     2       1       2
2027-09-13     0       2       2
2027-09-20     0       0       0
2027-09-27     0       3       3
2027-10-04     3       4       3

Recommended: stairs
Week of     Jobs  Filled  New hires  Bins picked  Hours worked  Sure hours
2027-09-06     2     2.0        2.0         80.0          40.0          40
2027-09-13     2     2.0        0.0          0.0           0.0          20
2027-09-20     0     0.0        0.0          0.0             -           -
2027-09-27     3     3.0        3.0          0.0           0.0          20
2027-10-04     3     3.0        0.0        120.0          40.0          40

Block  Bins  Picked  Spoiled  On the tree
Gala     80    80.0      0.0          0.0
Fuji    120   120.0      0.0          0.0

Offers, with the pay of one picker who stays throughout
From             Until  Weeks  Jobs  Guaranteed pay  Sure pay  Average pay  Sure hours
2027-09-06  2027-09-19      2     2             400       600          600        30.0
2027-09-27  2027-10-10      2     3             400       600          600        30.0
