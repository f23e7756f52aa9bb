50 bins to pick, with 4 beds. Figures are averages over 100 seasons.

Plan         Beds  Bins lost  Fruit lost  Wages  Hiring  Total  Bad year  Sure hours
as promised     3       50.0       5,000    600     150  5,750     5,750        20.0  jobs too short
balanced        3        0.0           0  1,200     150  1,350     1,350        20.0  recommended

Bad year: nine seasons in ten cost no more than this in total.
Sure hours: in nine seasons in ten, a picker's average week pays at least this many hours.

Jobs in each plan
Week of     as promised  balanced
2027-09-06            0         0
2027-09-13            0         3
2027-09-20            3         3
2027-09-27            0         0

Recommended: balanced
Week of     Jobs  Filled  New hires  Bins picked  Hours worked  Sure hours
2027-09-06     0     0.0        0.0          0.0             -           -
2027-09-13     3     3.0        3.0         50.0          17.0          20
2027-09-20     3     3.0        0.0          0.0           0.0          20
2027-09-27     0     0.0        0.0          0.0             -           -

Block  Bins  Picked  Spoiled  On the tree
Gala     50    50.0      0.0          0.0

Offers, with the pay of one picker who stays throughout
From             Until  Weeks  Jobs  Guaranteed pay  Sure pay  Average pay  Sure hours
2027-09-13  2027-09-26      2     3             400       400          400        20.0
