40 bins to pick, with 2 beds. Figures are averages over 3 seasons.

Plan      Beds  Bins lost  Fruit lost  Wages  Hiring  Total  Bad year  Sure hours
one week     1        0.0           0    160      50    210       210        40.0  jobs too short
balanced     0       40.0         240      0       0    240       240           -  recommended
cautious     1        0.0           0    320      50    370       370        26.6

Bad year: nine seasons in ten cost no more than this in total.
Sure hours: in nine seasons in ten, a picker's average week pays at least this many hours.

Jobs in each plan
Week of     one week  balanced  cautious
2027-09-06         1         0         1
2027-09-13         0         0         1
2027-09-20         0         0         1

Recommended: balanced
Week of     Jobs  Filled  New hires  Bins picked  Hours worked  Sure hours
2027-09-06     0     0.0        0.0          0.0             -           -
2027-09-13     0     0.0        0.0          0.0             -           -
2027-09-20     0     0.0        0.0          0.0             -           -

Block  Bins  Picked  Spoiled  On the tree
Gala     40     0.0     40.0          0.0

Offers: none
