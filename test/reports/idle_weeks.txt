1,781 bins to pick, with 45 beds. Figures are averages over 1,000 seasons.

Plan      Beds  Bins lost  Fruit lost   Wages  Hiring   Total  Bad year  Sure hours
balanced    38        0.0           0  25,800       0  25,800    25,800        40.0  recommended

Bad year: nine seasons in ten cost no more than this in total.
Sure hours: in nine seasons in ten, a picker's average week pays at least this many hours.

Jobs in each plan
Week of     balanced
2027-09-06         0
2027-09-13         5
2027-09-20         0
2027-09-27         0
2027-10-04         0
2027-10-11         0
2027-10-18        38
2027-10-25         0

Recommended: balanced
Week of     Jobs  Filled  New hires  Bins picked  Hours worked  Sure hours
2027-09-06     0     0.0        0.0          0.0             -           -
2027-09-13     5     5.0        5.0        202.0          39.0          40
2027-09-20     0     0.0        0.0          0.0             -           -
2027-09-27     0     0.0        0.0          0.0             -           -
2027-10-04     0     0.0        0.0          0.0             -           -
2027-10-11     0     0.0        0.0          0.0             -           -
2027-10-18    38    38.0       38.0       1579.0          40.0          40
2027-10-25     0     0.0        0.0          0.0             -           -

Block  Bins  Picked  Spoiled  On the tree
Gala    202   202.0      0.0          0.0
Fuji   1579  1579.0      0.0          0.0

Offers, with the pay of one picker who stays throughout
From             Until  Weeks  Jobs  Guaranteed pay  Sure pay  Average pay  Sure hours
2027-09-13  2027-09-19      1     5             600       600          600        40.0
2027-10-18  2027-10-24      1    38             600       600          600        40.0
