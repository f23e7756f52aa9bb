190 bins to pick, with 3 beds. Figures are averages over 3 seasons.

Plan   Beds  Bins lost  Fruit lost  Wages  Hiring   Total  Bad year  Sure hours
pair      2      110.0      14,000  1,200     100  15,300    15,300        30.0
trio      3       70.0      10,000  1,200     150  11,350    11,350        40.0  recommended
crowd     4       30.0       6,000  1,600     200   7,800     7,800        40.0  too few beds

Bad year: nine seasons in ten cost no more than this in total.
Sure hours: in nine seasons in ten, a picker's average week pays at least this many hours.

Jobs in each plan
Week of     pair  trio  crowd
2027-09-06     2     3      4
2027-09-13     2     0      0

Recommended: trio
Week of     Jobs  Filled  New hires  Bins picked  Hours worked  Sure hours
2027-09-06     3     3.0        3.0        120.0          40.0          40
2027-09-13     0     0.0        0.0          0.0             -           -

Block  Bins  Picked  Spoiled  On the tree
Gala    160   120.0     40.0          0.0
Fuji     30     0.0      0.0         30.0

Offers, with the pay of one picker who stays throughout
From             Until  Weeks  Jobs  Guaranteed pay  Sure pay  Average pay  Sure hours
2027-09-06  2027-09-12      1     3             200       400          400        40.0
