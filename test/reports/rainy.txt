16 bins to pick, with 1 bed. Figures are averages over 1,000 seasons.

Plan  Beds  Bins lost  Fruit lost  Wages  Hiring  Total  Bad year  Sure hours
solo     1        3.4         337    174       0    510       938         5.5  recommended

Bad year: nine seasons in ten cost no more than this in total.
Sure hours: in nine seasons in ten, a picker's average week pays at least this many hours.

Jobs in each plan
Week of     solo
2027-09-06     1
2027-09-13     1

Recommended: solo
Week of     Jobs  Filled  New hires  Bins picked  Hours worked  Sure hours
2027-09-06     1     1.0        1.0          6.2           6.2           3
2027-09-13     1     1.0        0.0          6.4           6.4           3

Block  Bins  Picked  Spoiled  On the tree
Gala     16    12.6      3.4          0.0

Offers, with the pay of one picker who stays throughout
From             Until  Weeks  Jobs  Guaranteed pay  Sure pay  Average pay  Sure hours
2027-09-06  2027-09-19      2     1              75       137          173         5.5
