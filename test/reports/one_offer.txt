290 bins to pick, with 4 beds. Figures are averages over 3 seasons.

Plan      Beds  Bins lost  Fruit lost  Wages  Hiring  Total  Bad year  Sure hours
steps        4       10.0         200  2,800     200  3,200     3,200        40.0  too many offers
balanced     4       10.0         200  3,200     200  3,600     3,600        26.6  recommended

Bad year: nine seasons in ten cost no more than this in total.
Sure hours: in nine seasons in ten, a picker's average week pays at least this many hours.

Jobs in each plan
Week of     steps  balanced
2027-09-06      1         4
2027-09-13      4         4
2027-09-20      2         4
2027-09-27      0         0

Recommended: balanced
Week of     Jobs  Filled  New hires  Bins picked  Hours worked  Sure hours
2027-09-06     4     4.0        4.0         40.0          10.0          20
2027-09-13     4     4.0        0.0        160.0          40.0          40
2027-09-20     4     4.0        0.0         80.0          20.0          20
2027-09-27     0     0.0        0.0          0.0             -           -

Block     Bins  Picked  Spoiled  On the tree
Gala        40    40.0      0.0          0.0
Empire     160   160.0      0.0          0.0
Jonagold    80    80.0      0.0          0.0
Fuji        10     0.0     10.0          0.0

Offers, with the pay of one picker who stays throughout
From             Until  Weeks  Jobs  Guaranteed pay  Sure pay  Average pay  Sure hours
2027-09-06  2027-09-26      3     4             600       800          800        26.6
