145 bins to pick, with 1 bed. Figures are averages over 100 seasons.

Plan      Beds  Bins lost  Fruit lost  Wages  Hiring   Total  Bad year  Sure hours
balanced     1       65.0      18,500    800      50  19,350    19,350        40.0  recommended

Bad year: nine seasons in ten cost no more than this in total.
Sure hours: in nine seasons in ten, a picker's average week pays at least this many hours.

Jobs in each plan
Week of     balanced
2027-09-06         1
2027-09-13         1

Recommended: balanced
Week of     Jobs  Filled  New hires  Bins picked  Hours worked  Sure hours
2027-09-06     1     1.0        1.0         40.0          40.0          40
2027-09-13     1     1.0        0.0         40.0          40.0          40

Block       Bins  Picked  Spoiled  On the tree
Gala          25    15.0     10.0          0.0
Empire        25     0.0     25.0          0.0
Honeycrisp    25    25.0      0.0          0.0
Fuji          70    40.0      0.0         30.0

Offers, with the pay of one picker who stays throughout
From             Until  Weeks  Jobs  Guaranteed pay  Sure pay  Average pay  Sure hours
2027-09-06  2027-09-19      2     1             400       800          800        40.0
