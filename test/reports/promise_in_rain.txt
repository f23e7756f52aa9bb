160 bins to pick, with 5 beds. Figures are averages over 3 seasons.

Plan      Beds  Bins lost  Fruit lost  Wages  Hiring   Total  Bad year  Sure hours
nobody       0      160.0      16,000      0       0  16,000    16,000           -  breaks a promise
balanced     1      160.0      16,000  1,200     100  17,300    17,300        20.0  recommended

Bad year: nine seasons in ten cost no more than this in total.
Sure hours: in nine seasons in ten, a picker's average week pays at least this many hours.

Jobs in each plan
Week of     nobody  balanced
2027-09-06       0         1
2027-09-13       0         1
2027-09-20       0         1
2027-09-27       0         1

Recommended: balanced
Week of     Jobs  Filled  New hires  Bins picked  Hours worked  Sure hours
2027-09-06     1     1.0        1.0          0.0           0.0          20
2027-09-13     1     1.0        0.0          0.0           0.0          20
2027-09-20     1     1.0        0.0          0.0           0.0          20
2027-09-27     1     1.0        0.0          0.0           0.0          20

Block  Bins  Picked  Spoiled  On the tree
Gala    120     0.0    120.0          0.0
Fuji     40     0.0     40.0          0.0

Offers, with the pay of one picker who stays throughout
From             Until  Weeks  Jobs  Guaranteed pay  Sure pay  Average pay  Sure hours
2027-09-06  2027-10-03      4     1           1,200     1,200        1,200        20.0
