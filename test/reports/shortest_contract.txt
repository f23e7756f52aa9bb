519 bins to pick, with 5 beds. Figures are averages over 3 seasons.

Plan      Beds  Bins lost  Fruit lost  Wages  Hiring   Total  Bad year  Sure hours
tight        5        0.0           0  5,210     350   5,560     5,560        37.2  jobs too short
crowd        6       70.0       7,000  4,540     300  11,840    11,840        28.3  too few beds, jobs too short
balanced     5        0.0           0  5,570     250   5,820     5,820        30.9  recommended

Bad year: nine seasons in ten cost no more than this in total.
Sure hours: in nine seasons in ten, a picker's average week pays at least this many hours.

Jobs in each plan
Week of     tight  crowd  balanced
2027-09-06      3      6         3
2027-09-13      5      6         5
2027-09-20      2      2         5
2027-09-27      4      2         5

Recommended: balanced
Week of     Jobs  Filled  New hires  Bins picked  Hours worked  Sure hours
2027-09-06     3     3.0        3.0        117.0          39.0          39
2027-09-13     5     5.0        2.0        190.0          38.0          38
2027-09-20     5     5.0        0.0         62.0          13.0          20
2027-09-27     5     5.0        0.0        150.0          30.0          30

Block     Bins  Picked  Spoiled  On the tree
Gala       117   117.0      0.0          0.0
Empire     190   190.0      0.0          0.0
Jonagold    62    62.0      0.0          0.0
Fuji       150   150.0      0.0          0.0

Offers, with the pay of one picker who stays throughout
From             Until  Weeks  Jobs  Guaranteed pay  Sure pay  Average pay  Sure hours
2027-09-06  2027-10-03      4     3             800     1,270        1,270        31.7
2027-09-13  2027-10-03      3     2             600       880          880        29.3
