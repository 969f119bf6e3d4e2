Crossroads: a sedan hits the side of a hatchback

Speed at impact, km/h  All that fit    Middle 95%  Median
Sedan                  56.6 to 99.7  59.3 to 91.5    70.7
Hatchback              21.7 to 42.8  24.0 to 41.3    33.5
Another version that fits has about 1 chance in 79 of being outside a car's full range.

The measurement that limits the answer most: impact x
If it were known closely, it narrows  Sedan  Hatchback
impact x                                54%        21%
Sedan rest heading                      30%        30%
Sedan rest y                             4%        21%
Hatchback contact forward                8%         1%
impact bounce                            3%         9%

Examples           Version  Sedan km/h  turns, deg  Hatchback km/h  turns, deg
typical            3503267        70.8          20            34.2         485
slowest Sedan       169747        56.7          29            35.2         470
fastest Sedan      4609211        99.7          10            29.2         811
slowest Hatchback  2356717        89.6           8            21.8         828
fastest Hatchback  2945912        61.3          43            42.7         457

Paths of the typical version (--replay VERSION prints any other)
Time, s  Sedan x, m  y, m  heading, deg  Hatchback x, m   y, m  heading, deg
   0.00       -4.87  0.32          -0.7           -2.13   0.98          88.0
   0.50        0.63  1.34          24.1            2.23   4.20         244.7
   1.00        5.02  2.75          24.3            5.73   6.88         365.6
   1.50        8.42  4.02          19.8            8.58   8.95         456.4
   2.00       10.93  4.90          19.2           10.24  10.59         534.7
   2.50       12.54  5.46          19.1           11.31  11.69         571.7
   3.00       13.23  5.70          19.1           12.08  12.27         573.8
   3.50       13.26  5.71          19.1           12.37  12.46         573.4
   3.57       13.26  5.71          19.1           12.38  12.46         573.4

Versions tried, from seed 1                5,000,000
Accepted, and confirmed by a plain replay        158
Rejected                                   4,999,842
  the cars don't collide                           0
  misses two or more bounds                4,998,055
  misses only Sedan rest x                       607
  misses only Sedan rest y                        44
  misses only Sedan rest heading                   5
  misses only Hatchback rest x                   630
  misses only Hatchback rest y                   172
  misses only Hatchback rest heading             329

Bounds used
road grip                   0.62 to 0.78
impact x                    -100 to 100 m
impact y                    -0.3 to 0.3 m
impact direction            -10 to 10 deg
impact bounce               0 to 0.3
impact friction             0.4 to 1
Sedan speed                 20 to 110 km/h
Sedan mass                  1480 to 1560 kg
Sedan heading               -3 to 3 deg
Sedan rolling drag          0.01 to 0.15
Sedan contact forward       2 to 2.2 m
Sedan contact left          -0.2 to 0.2 m
Sedan rest x                12.1 to 15.1 m
Sedan rest y                4 to 7 m
Sedan rest heading          5 to 45 deg
Hatchback speed             0 to 90 km/h
Hatchback mass              1140 to 1220 kg
Hatchback heading           87 to 93 deg
Hatchback rolling drag      0.01 to 0.15
Hatchback contact forward   -0.95 to -0.65 m
Hatchback contact left      0.6 to 0.8 m
Hatchback rest x            11.5 to 14.5 m
Hatchback rest y            10.7 to 13.7 m
Hatchback rest heading      163 to 223 deg
Sedan length, width         4.7, 1.8 m
Sedan wheelbase, track      2.82, 1.53 m
Sedan locked wheels         front_left, front_right
Hatchback length, width     4.1, 1.75 m
Hatchback wheelbase, track  2.46, 1.49 m
Hatchback locked wheels     rear_left
