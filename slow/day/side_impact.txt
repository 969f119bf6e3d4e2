Side impact

Speed at impact, km/h  All that fit    Middle 95%  Median
Sedan                  58.4 to 65.0  58.4 to 65.0    61.1
Hatchback              34.7 to 42.5  34.7 to 42.5    37.6
WARNING: Few versions fit, so these ranges are likely too narrow. Raise --tries or use --home-in.

It takes 100 fits to say which measurement limits the answer most.

Examples             Version  Sedan km/h  turns, deg  Hatchback km/h  turns, deg
typical            113169108        60.9          82            37.8         230
slowest Sedan       34739957        58.5          78            34.7         225
fastest Sedan       54954886        65.0          75            37.1         224
slowest Hatchback   34739957        58.5          78            34.7         225
fastest Hatchback   51484628        63.6          76            42.4         224

Paths of the typical version (--replay VERSION prints any other)
Time, s  Sedan x, m   y, m  heading, deg  Hatchback x, m   y, m  heading, deg
   0.00       -2.06  -0.30           1.3            0.67   0.25          87.1
   0.50        2.13   1.01          50.2            4.98   3.85         182.5
   1.00        5.01   2.39          74.7            8.55   6.67         251.4
   1.50        6.42   3.48          84.6           10.90   9.35         288.3
   2.00        6.64   3.95          83.4           11.92  11.25         309.9
   2.50        6.64   3.96          83.4           11.96  11.93         317.1
   2.70        6.64   3.96          83.4           11.94  11.96         317.0

Versions tried, from seed 1                200,000,000
Accepted, and confirmed by a plain replay           12
Rejected                                   199,999,988
  the cars don't collide                     4,518,509
  misses two or more bounds                195,481,084
  misses only Sedan rest x                         100
  misses only Sedan rest y                          16
  misses only Sedan rest heading                    22
  misses only Hatchback rest x                     134
  misses only Hatchback rest y                      29
  misses only Hatchback rest heading                94

Bounds used
road grip                   0.62 to 0.78
impact x                    -0.3 to 0.3 m
impact y                    -0.3 to 0.3 m
impact direction            -10 to 10 deg
impact bounce               0 to 0.3
impact friction             0.4 to 1
Sedan speed                 0 to 150 km/h
Sedan mass                  1560 to 1640 kg
Sedan heading               -3 to 3 deg
Sedan rolling drag          0.01 to 0.15
Sedan contact forward       2.05 to 2.25 m
Sedan contact left          0 to 0.2 m
Sedan rest x                6.2 to 6.8 m
Sedan rest y                3.4 to 4 m
Sedan rest heading          72.1 to 84.1 deg
Hatchback speed             0 to 150 km/h
Hatchback mass              1210 to 1290 kg
Hatchback heading           87 to 93 deg
Hatchback rolling drag      0.01 to 0.15
Hatchback contact forward   -0.5 to -0.3 m
Hatchback contact left      0.62 to 0.82 m
Hatchback rest x            11.6 to 12.2 m
Hatchback rest y            11.9 to 12.5 m
Hatchback rest heading      -49.1 to -37.1 deg
Sedan length, width         4.7, 1.8 m
Sedan wheelbase, track      2.82, 1.53 m
Sedan locked wheels         front_left, front_right
Hatchback length, width     4.2, 1.75 m
Hatchback wheelbase, track  2.52, 1.49 m
Hatchback locked wheels     rear_left
