Crossroads: a sedan hits the side of a hatchback

Speed at impact, km/h  All that fit    Middle 95%  Median
Sedan                  59.3 to 79.4  61.7 to 73.8    67.5
Hatchback              26.0 to 44.9  28.6 to 41.4    34.6
Another version that fits has about 1 chance in 466 of being outside a car's full range.

The measurement that limits the answer most: Hatchback rest y
If it were known closely, it narrows  Sedan  Hatchback
Hatchback rest y                         0%        30%
road grip                               25%         3%
Sedan rest y                             0%        21%
impact bounce                            3%        15%
Sedan rest heading                       2%        14%

Examples           Version  Sedan km/h  turns, deg  Hatchback km/h  turns, deg
typical              53633        67.5          21            34.6         463
slowest Sedan       604008        59.3          31            38.2         444
fastest Sedan       908614        79.4          37            37.1         463
slowest Hatchback   977251        73.1          14            26.0         446
fastest Hatchback   152648        68.2          32            44.8         463

Paths of the typical version (--replay VERSION prints any other)
Time, s  Sedan x, m  y, m  heading, deg  Hatchback x, m   y, m  heading, deg
   0.00       -2.01  0.46          -1.7            0.86   1.00          88.0
   0.50        3.09  1.36          23.2            5.35   4.17         234.3
   1.00        7.02  2.64          22.7            8.92   6.87         342.0
   1.50        9.94  3.71          19.7           11.73   8.73         425.7
   2.00       11.91  4.39          19.3           13.49  10.48         489.1
   2.50       12.90  4.74          19.2           14.08  11.50         540.0
   3.00       13.03  4.78          19.2           14.37  11.79         551.3
   3.18       13.03  4.78          19.2           14.39  11.79         551.2

Versions tried, from seed 1                1,000,000
Accepted, and confirmed by a plain replay        931
Rejected                                     999,069
  the cars don't collide                           0
  misses two or more bounds                  993,395
  misses only Sedan rest x                     2,985
  misses only Sedan rest y                        32
  misses only Sedan rest heading                  23
  misses only Hatchback rest x                 1,397
  misses only Hatchback rest y                   453
  misses only Hatchback rest heading             784

Bounds used
road grip                   0.62 to 0.78
impact x                    -0.3 to 0.3 m
impact y                    -0.3 to 0.3 m
impact direction            -10 to 10 deg
impact bounce               0 to 0.3
impact friction             0.4 to 1
Sedan speed                 20 to 110 km/h
Sedan mass                  1480 to 1560 kg
Sedan heading               -3 to 3 deg
Sedan rolling drag          0.01 to 0.15
Sedan contact forward       2 to 2.2 m
Sedan contact left          -0.2 to 0.2 m
Sedan rest x                12.1 to 15.1 m
Sedan rest y                4 to 7 m
Sedan rest heading          5 to 45 deg
Hatchback speed             0 to 90 km/h
Hatchback mass              1140 to 1220 kg
Hatchback heading           87 to 93 deg
Hatchback rolling drag      0.01 to 0.15
Hatchback contact forward   -0.95 to -0.65 m
Hatchback contact left      0.6 to 0.8 m
Hatchback rest x            11.5 to 14.5 m
Hatchback rest y            10.7 to 13.7 m
Hatchback rest heading      163 to 223 deg
Sedan length, width         4.7, 1.8 m
Sedan wheelbase, track      2.82, 1.53 m
Sedan locked wheels         front_left, front_right
Hatchback length, width     4.1, 1.75 m
Hatchback wheelbase, track  2.46, 1.49 m
Hatchback locked wheels     rear_left
