120 bins to pick, with 5 beds. Figures are averages over 100 seasons.

Plan   Beds  Bins lost  Fruit lost  Wages  Hiring  Total  Bad year  Sure hours
five      5        0.0           0  1,200       0  1,200     1,200        24.0
three     3        0.0           0  1,200       0  1,200     1,200        40.0  recommended
same      3        0.0           0  1,200       0  1,200     1,200        40.0

Bad year: nine seasons in ten cost no more than this in total.
Sure hours: in nine seasons in ten, a picker's average week pays at least this many hours.

Jobs in each plan
Week of     five  three  same
2027-09-06     5      3     3

Recommended: three
Week of     Jobs  Filled  New hires  Bins picked  Hours worked  Sure hours
2027-09-06     3     3.0        3.0        120.0          40.0          40

Block  Bins  Picked  Spoiled  On the tree
Gala    120   120.0      0.0          0.0

Offers, with the pay of one picker who stays throughout
From             Until  Weeks  Jobs  Guaranteed pay  Sure pay  Average pay  Sure hours
2027-09-06  2027-09-12      1     3             200       400          400        40.0
