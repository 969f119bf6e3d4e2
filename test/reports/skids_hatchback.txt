Crossroads: a sedan hits the side of a hatchback

Speed at impact, km/h  All that fit    Middle 95%  Median
Sedan                  61.4 to 74.3  62.2 to 72.3    67.8
Hatchback              30.1 to 40.0  30.7 to 39.8    34.6
Another version that fits has about 1 chance in 51 of being outside a car's full range.

Speed before braking, km/h  All that fit  Skid marks, m
Hatchback                   63.4 to 75.6       19 to 21

The measurement that limits the answer most: road grip
If it were known closely, it narrows  Sedan  Hatchback
road grip                               42%         5%
Sedan contact left                      11%        16%
impact bounce                            0%        22%
Sedan heading                            1%        18%
Hatchback contact forward                0%        15%

Examples           Version  Sedan km/h  turns, deg  Hatchback km/h  turns, deg
typical            5221692        67.6          21            34.8         471
slowest Sedan      2345506        61.5          20            31.6         471
fastest Sedan      5986940        74.3          33            36.4         460
slowest Hatchback  7349547        65.0          20            30.2         463
fastest Hatchback  6704908        69.8          27            40.0         470

Paths of the typical version (--replay VERSION prints any other)
Time, s  Sedan x, m   y, m  heading, deg  Hatchback x, m   y, m  heading, deg
   0.00       -2.15  -0.17           1.6            0.59   0.72          91.0
   0.50        3.15   1.05          28.3            4.66   4.17         249.5
   1.00        7.21   2.64          27.7            7.83   6.99         367.7
   1.50       10.24   4.01          23.6           10.37   9.09         452.1
   2.00       12.35   4.91          23.1           11.62  10.78         522.6
   2.50       13.53   5.40          23.0           12.21  11.64         560.2
   3.00       13.79   5.52          23.0           12.56  11.84         562.6
   3.18       13.79   5.52          23.0           12.58  11.85         562.5

Versions tried, from seed 1                10,000,000
Accepted, and confirmed by a plain replay         102
Rejected                                    9,999,898
  the cars don't collide                            0
  misses two or more bounds                 9,998,152
  misses only Sedan rest x                        897
  misses only Sedan rest y                         41
  misses only Sedan rest heading                    8
  misses only Hatchback rest x                    373
  misses only Hatchback rest y                    128
  misses only Hatchback rest heading              299

Bounds used
road grip                   0.62 to 0.78
impact x                    -0.3 to 0.3 m
impact y                    -0.3 to 0.3 m
impact direction            -10 to 10 deg
impact bounce               0 to 0.3
impact friction             0.4 to 1
Sedan speed                 20 to 110 km/h
Sedan mass                  1480 to 1560 kg
Sedan heading               -3 to 3 deg
Sedan rolling drag          0.01 to 0.15
Sedan contact forward       2 to 2.2 m
Sedan contact left          -0.2 to 0.2 m
Sedan rest x                13.1 to 14.1 m
Sedan rest y                5 to 6 m
Sedan rest heading          15 to 35 deg
Hatchback speed             0 to 90 km/h
Hatchback mass              1140 to 1220 kg
Hatchback heading           87 to 93 deg
Hatchback rolling drag      0.01 to 0.15
Hatchback contact forward   -0.95 to -0.65 m
Hatchback contact left      0.6 to 0.8 m
Hatchback rest x            12.5 to 13.5 m
Hatchback rest y            11.7 to 12.7 m
Hatchback rest heading      183 to 203 deg
Sedan length, width         4.7, 1.8 m
Sedan wheelbase, track      2.82, 1.53 m
Sedan locked wheels         front_left, front_right
Hatchback length, width     4.1, 1.75 m
Hatchback wheelbase, track  2.46, 1.49 m
Hatchback locked wheels     rear_left
