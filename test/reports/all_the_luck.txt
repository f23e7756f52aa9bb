641 bins to pick, with 12 beds. Figures are averages over 600 seasons.

Plan      Beds  Bins lost  Fruit lost   Wages  Hiring   Total  Bad year  Sure hours
balanced     9      157.7       4,105  24,173     196  28,474    30,155        24.0  recommended
lean         8      195.6       7,760  21,878     173  29,811    34,470        26.5
cautious    10      141.7       2,647  26,105     220  28,971    30,620        22.0

Bad year: nine seasons in ten cost no more than this in total.
Sure hours: in nine seasons in ten, a picker's average week pays at least this many hours.

Jobs in each plan
Week of     balanced  lean  cautious
2027-08-05         0     0         0
2027-08-12         3     2         4
2027-08-19         3     2         4
2027-08-26         3     2         4
2027-09-02         3     2         4
2027-09-09         9     8        10
2027-09-16         9     8        10
2027-09-23         9     8        10
2027-09-30         0     0         0
2027-10-07         0     0         0

Recommended: balanced
Week of     Jobs  Filled  New hires  Bins picked  Hours worked  Sure hours
2027-08-05     0     0.0        0.0          0.0             -           -
2027-08-12     3     3.0        3.0         23.9          24.1          12
2027-08-19     3     2.9        0.0         51.8          33.9          24
2027-08-26     3     2.9        0.1         46.3          27.6          16
2027-09-02     3     2.9        0.1         22.5          14.0          12
2027-09-09     9     8.9        6.1         87.2          24.5          24
2027-09-16     9     8.6        0.1        156.7          31.7          24
2027-09-23     9     8.6        0.4         95.0          19.2          12
2027-09-30     0     0.0        0.0          0.0             -           -
2027-10-07     0     0.0        0.0          0.0             -           -

Block  Bins  Picked  Spoiled  On the tree
A        92    92.0      0.0          0.0
B       116    98.1     17.9          0.0
C       244   241.0      1.0          2.0
D        47    47.0      0.0          0.0
E       142     5.2    126.9          9.9

Offers, with the pay of one picker who stays throughout
From             Until  Weeks  Jobs  Guaranteed pay  Sure pay  Average pay  Sure hours
2027-08-12  2027-09-29      7     3           2,100     4,175        4,513        23.8
2027-09-09  2027-09-29      3     6             900     1,775        1,906        23.6
