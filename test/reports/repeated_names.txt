200 bins to pick, with 4 beds. Figures are averages over 100 seasons.

Plan          Beds  Bins lost  Fruit lost  Wages  Hiring  Total  Bad year  Sure hours
Mine             1       80.0       8,000  1,200      50  9,250     9,250        40.0
mine (2)         2       80.0       4,280  1,200     100  5,580     5,580        30.0
Balanced         4        0.0           0  2,800     200  3,000     3,000        23.3
balanced (2)     3       40.0         280  1,600     150  2,030     2,030        40.0  recommended
lean             3       80.0         920  1,200     150  2,270     2,270        40.0
cautious         3        0.0           0  2,000     150  2,150     2,150        40.0

Bad year: nine seasons in ten cost no more than this in total.
Sure hours: in nine seasons in ten, a picker's average week pays at least this many hours.

Jobs in each plan
Week of     Mine  mine (2)  Balanced  balanced (2)  lean  cautious
2027-09-06     1         2         4             3     3         3
2027-09-13     1         2         4             1     0         1
2027-09-20     1         0         4             0     0         1

Recommended: balanced (2)
Week of     Jobs  Filled  New hires  Bins picked  Hours worked  Sure hours
2027-09-06     3     3.0        3.0        120.0          40.0          40
2027-09-13     1     1.0        0.0         40.0          40.0          40
2027-09-20     0     0.0        0.0          0.0             -           -

Block   Bins  Picked  Spoiled  On the tree
Gala     120   120.0      0.0          0.0
Empire    40    40.0      0.0          0.0
Fuji      40     0.0     40.0          0.0

Offers, with the pay of one picker who stays throughout
From             Until  Weeks  Jobs  Guaranteed pay  Sure pay  Average pay  Sure hours
2027-09-06  2027-09-19      2     1             400       800          800        40.0
2027-09-06  2027-09-12      1     2             200       400          400        40.0
