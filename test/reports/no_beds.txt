50 bins to pick, with 0 beds. Figures are averages over 1,000 seasons.

Plan      Beds  Bins lost  Fruit lost  Wages  Hiring  Total  Bad year  Sure hours
solo         1        4.0         800    500      50  1,350     1,350        25.0  too few beds
balanced     0       50.0       6,717      0       0  6,717     6,717           -  recommended

Bad year: nine seasons in ten cost no more than this in total.
Sure hours: in nine seasons in ten, a picker's average week pays at least this many hours.

Jobs in each plan
Week of     solo  balanced
2027-09-06     1         0
2027-09-13     1         0

Recommended: balanced
Week of     Jobs  Filled  New hires  Bins picked  Hours worked  Sure hours
2027-09-06     0     0.0        0.0          0.0             -           -
2027-09-13     0     0.0        0.0          0.0             -           -

Block  Bins  Picked  Spoiled  On the tree
Gala     30     0.0     30.0          0.0
Fuji     20     0.0      0.0         20.0

Offers: none
