92 bins to pick, with 3 beds. Figures are averages over 100 seasons.

Plan      Beds  Bins lost  Fruit lost  Wages  Hiring  Total  Bad year  Sure hours
dip          3        9.0         900  1,440     250  2,590     2,590        20.5
balanced     2        9.0         900  1,160     100  2,160     2,160        19.3  recommended

Bad year: nine seasons in ten cost no more than this in total.
Sure hours: in nine seasons in ten, a picker's average week pays at least this many hours.

Jobs in each plan
Week of     dip  balanced
2027-09-09    3         2
2027-09-16    1         2
2027-09-23    3         2

Recommended: balanced
Week of     Jobs  Filled  New hires  Bins picked  Hours worked  Sure hours
2027-09-09     2     2.0        2.0         20.0          21.0          21
2027-09-16     2     2.0        0.0         35.0          21.0          21
2027-09-23     2     2.0        0.0         28.0          16.0          16

Block  Bins  Picked  Spoiled  On the tree
Gala     83    83.0      0.0          0.0
Fuji      9     0.0      9.0          0.0

Offers, with the pay of one picker who stays throughout
From             Until  Weeks  Jobs  Guaranteed pay  Sure pay  Average pay  Sure hours
2027-09-09  2027-09-29      3     2             300       580          580        19.3
