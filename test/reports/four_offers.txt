519 bins to pick, with 5 beds. Figures are averages over 3 seasons.

Plan   Beds  Bins lost  Fruit lost  Wages  Hiring  Total  Bad year  Sure hours
tight     5        0.0           0  9,029     350  9,379     9,379        37.2  recommended

Bad year: nine seasons in ten cost no more than this in total.
Sure hours: in nine seasons in ten, a picker's average week pays at least this many hours.

Jobs in each plan
Week of     tight
2027-09-06      3
2027-09-13      5
2027-09-20      2
2027-09-27      4

Recommended: tight
Week of     Jobs  Filled  New hires  Bins picked  Hours worked  Sure hours
2027-09-06     3     3.0        3.0        117.0          39.0          39
2027-09-13     5     5.0        2.0        190.0          38.0          38
2027-09-20     2     2.0        0.0         62.0          31.0          31
2027-09-27     4     4.0        2.0        150.0          38.0          38

Block     Bins  Picked  Spoiled  On the tree
Gala       117   117.0      0.0          0.0
Empire     190   190.0      0.0          0.0
Jonagold    62    62.0      0.0          0.0
Fuji       150   150.0      0.0          0.0

Offers, with the pay of one picker who stays throughout
From             Until  Weeks  Jobs  Guaranteed pay  Sure pay  Average pay  Sure hours
2027-09-06  2027-10-03      4     2           2,079     2,530        2,530        36.5
2027-09-06  2027-09-19      2     1           1,039     1,334        1,334        38.5
2027-09-13  2027-09-19      1     2             519       658          658        38.0
2027-09-27  2027-10-03      1     2             519       658          658        38.0
