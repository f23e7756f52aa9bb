72,535 bins to pick, with 350 beds. Figures are averages over 2,000 seasons.

Plan        Beds  Bins lost  Fruit lost      Wages   Hiring      Total   Bad year  Sure hours
last year    240     9233.0   2,861,194  1,551,610  183,942  4,596,747  6,943,187        33.9
full house   350     1926.3     590,066  1,839,212  262,592  2,691,870  3,873,655        31.5
balanced     305      490.4     146,486  1,937,194  243,897  2,327,578  2,455,632        30.7  recommended
lean         286      882.9     264,323  1,868,433  228,136  2,360,892  2,994,684        31.7
cautious     329      285.2      84,961  2,003,627  262,628  2,351,216  2,400,224        29.6

Bad year: nine seasons in ten cost no more than this in total.
Sure hours: in nine seasons in ten, a picker's average week pays at least this many hours.

Jobs in each plan
Week of     last year  full house  balanced  lean  cautious
2027-08-09         20          30        75    58        83
2027-08-16         60          80        75    66        85
2027-08-23        120         150       210   213       174
2027-08-30        180         220       217   221       255
2027-09-06        240         300       305   286       329
2027-09-13        240         350       305   286       329
2027-09-20        240         350       305   286       329
2027-09-27        240         350       305   286       329
2027-10-04        240         350       305   286       329
2027-10-11        240         300       305   286       329
2027-10-18        180         220       304   285       312
2027-10-25        120         150       245   228       270
2027-11-01         60          80       226   216       226
2027-11-08         20          30        45     0        82

Recommended: balanced
Week of     Jobs  Filled  New hires  Bins picked  Hours worked  Sure hours
2027-08-09    75    75.0       75.0       1168.8          29.3          24
2027-08-16    75    72.0        0.0       1973.2          39.0          24
2027-08-23   210   207.1      138.0       4022.8          31.1          24
2027-08-30   217   208.7        9.9       6063.1          37.4          24
2027-09-06   305   296.7       96.3       7073.7          31.9          24
2027-09-13   305   293.0        8.3       7593.3          31.8          24
2027-09-20   305   293.2       12.0       8912.9          35.2          24
2027-09-27   305   293.3       11.8       8541.1          33.6          24
2027-10-04   305   293.2       11.7       7202.6          28.7          24
2027-10-11   305   293.2       11.8       7206.1          28.7          24
2027-10-18   304   292.2       11.8       5991.4          24.4          24
2027-10-25   245   235.5        9.5       4629.8          23.1          24
2027-11-01   226   217.2        8.7       1579.9           8.6          24
2027-11-08    45    43.3        1.8         86.0           2.3          24

Block      Bins  Picked  Spoiled  On the tree
Block 1    1061  1049.9     11.1          0.0
Block 2     658   657.2      0.8          0.0
Block 3     233   232.4      0.6          0.0
Block 4     612   611.4      0.6          0.0
Block 5     705   703.1      1.9          0.0
Block 6     447   447.0      0.0          0.0
Block 7     685   685.0      0.0          0.0
Block 8     540   540.0      0.0          0.0
Block 9     554   553.7      0.3          0.0
Block 10   1026  1026.0      0.0          0.0
Block 11   1006  1006.0      0.0          0.0
Block 12    700   699.5      0.5          0.0
Block 13    230   229.9      0.1          0.0
Block 14    524   523.6      0.4          0.0
Block 15    898   897.3      0.7          0.0
Block 16    806   806.0      0.0          0.0
Block 17    307   307.0      0.0          0.0
Block 18    219   218.8      0.2          0.0
Block 19    693   691.9      1.1          0.0
Block 20    870   869.7      0.3          0.0
Block 21    405   405.0      0.0          0.0
Block 22   1022  1021.0      1.0          0.0
Block 23   1162  1160.6      1.4          0.0
Block 24    512   511.2      0.8          0.0
Block 25    289   288.8      0.2          0.0
Block 26   1070  1068.9      1.1          0.0
Block 27    719   718.6      0.4          0.0
Block 28    749   747.9      1.1          0.0
Block 29   1057  1056.5      0.5          0.0
Block 30   1145  1144.5      0.5          0.0
Block 31   1020  1019.5      0.5          0.0
Block 32    434   433.8      0.2          0.0
Block 33    553   552.8      0.2          0.0
Block 34    719   718.6      0.4          0.0
Block 35   1172  1171.4      0.6          0.0
Block 36    357   356.2      0.8          0.0
Block 37   1042  1041.9      0.1          0.0
Block 38    976   970.9      5.1          0.0
Block 39    442   440.8      1.2          0.0
Block 40   1099  1097.4      1.6          0.0
Block 41    660   657.1      2.9          0.0
Block 42    578   575.1      2.9          0.0
Block 43    399   397.1      1.9          0.0
Block 44    546   544.9      1.1          0.0
Block 45    312   310.0      2.0          0.0
Block 46   1041  1037.8      3.2          0.0
Block 47    904   898.9      5.1          0.0
Block 48   1157  1152.4      4.6          0.0
Block 49    799   794.6      4.4          0.0
Block 50    435   431.5      3.5          0.0
Block 51    425   423.1      1.9          0.0
Block 52    717   712.4      4.6          0.0
Block 53   1007  1000.9      6.1          0.0
Block 54    678   668.8      9.2          0.0
Block 55    242   239.2      2.8          0.0
Block 56   1079  1064.6     14.4          0.0
Block 57   1165  1146.5     18.5          0.0
Block 58    311   307.6      3.4          0.0
Block 59    428   425.6      2.4          0.0
Block 60    857   846.5     10.5          0.0
Block 61    612   606.8      5.2          0.0
Block 62    996   988.1      7.9          0.0
Block 63   1055  1048.2      6.8          0.0
Block 64   1034  1023.5     10.5          0.0
Block 65    319   315.3      3.7          0.0
Block 66    675   668.0      7.0          0.0
Block 67    549   544.4      4.6          0.0
Block 68    696   689.9      6.1          0.0
Block 69    633   623.2      9.8          0.0
Block 70    455   452.9      2.1          0.0
Block 71    543   541.1      1.9          0.0
Block 72    649   644.5      4.5          0.0
Block 73    423   419.4      3.6          0.0
Block 74    967   963.6      3.4          0.0
Block 75   1095  1092.0      3.0          0.0
Block 76   1153  1142.7     10.3          0.0
Block 77    576   572.9      3.1          0.0
Block 78    695   687.6      7.4          0.0
Block 79    801   792.2      8.8          0.0
Block 80   1180  1172.0      8.0          0.0
Block 81   1113  1100.4     12.6          0.0
Block 82    939   931.0      8.0          0.0
Block 83    715   709.2      5.8          0.0
Block 84    854   850.5      3.5          0.0
Block 85    399   394.4      4.6          0.0
Block 86    703   694.6      8.4          0.0
Block 87    553   548.4      4.6          0.0
Block 88    964   956.8      7.2          0.0
Block 89    305   304.0      1.0          0.0
Block 90   1130  1124.0      6.0          0.0
Block 91    279   276.0      3.0          0.0
Block 92    699   694.5      4.5          0.0
Block 93   1025  1008.3     16.7          0.0
Block 94   1165  1103.7     51.6          9.7
Block 95    519   507.2     10.1          1.7
Block 96    738   729.5      8.5          0.0
Block 97    568   560.1      7.9          0.0
Block 98    230   226.9      3.0          0.1
Block 99   1108  1087.5     20.5          0.0
Block 100   965   932.7     32.3          0.0

Offers, with the pay of one picker who stays throughout
From             Until  Weeks  Jobs  Guaranteed pay  Sure pay  Average pay  Sure hours
2027-08-09  2027-11-14     14    45           6,552     8,307        8,706        30.4
2027-08-09  2027-11-07     13    30           6,084     7,819        8,229        30.8
2027-08-23  2027-11-07     11   135           5,148     6,532        6,805        30.4
2027-08-30  2027-11-07     10     7           4,680     5,928        6,176        30.4
2027-09-06  2027-11-07      9     9           4,212     5,167        5,435        29.4
2027-09-06  2027-10-31      8    19           3,744     4,680        4,949        30.0
2027-09-06  2027-10-24      7    59           3,276     4,173        4,408        30.5
2027-09-06  2027-10-17      6     1           2,808     3,588        3,865        30.6
