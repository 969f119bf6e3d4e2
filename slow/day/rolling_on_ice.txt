Crossroads: a sedan hits the side of a hatchback

Speed at impact, km/h  All that fit    Middle 95%  Median
Sedan                  22.4 to 31.4  22.4 to 31.4    28.0
Hatchback              11.5 to 15.8  11.5 to 15.8    13.6
WARNING: Few versions fit, so these ranges are likely too narrow. Raise --tries or use --home-in.

It takes 100 fits to say which measurement limits the answer most.

Examples            Version  Sedan km/h  turns, deg  Hatchback km/h  turns, deg
typical            28322332        28.2          21            13.7         470
slowest Sedan      10367445        22.4          27            12.0         461
fastest Sedan       4007608        31.3          32            14.4         469
slowest Hatchback  20452272        27.0          31            11.6         470
fastest Hatchback   3858648        27.7          22            15.7         456

Paths of the typical version (--replay VERSION prints any other)
Time, s  Sedan x, m   y, m  heading, deg  Hatchback x, m   y, m  heading, deg
   0.00       -2.16  -0.04           2.7            0.63   0.72          91.0
   0.50        0.19   0.40          13.2            2.40   2.19         155.1
   1.00        2.38   0.85          18.4            4.03   3.50         216.4
   1.50        4.37   1.41          21.4            5.61   4.77         267.9
   2.00        6.16   2.03          22.8            6.98   5.98         316.5
   2.50        7.74   2.66          23.3            8.17   7.01         364.5
   3.00        9.13   3.24          23.4            9.29   7.95         405.1
   3.50       10.32   3.76          23.4           10.36   8.86         435.1
   4.00       11.33   4.20          23.4           11.22   9.74         461.7
   4.50       12.16   4.55          23.4           11.84  10.55         487.9
   5.00       12.80   4.83          23.4           12.26  11.19         513.6
   5.50       13.25   5.03          23.4           12.57  11.63         536.4
   6.00       13.52   5.15          23.4           12.81  11.97         551.3
   6.50       13.61   5.18          23.4           12.97  12.18         559.1
   7.00       13.61   5.18          23.4           13.06  12.26         560.9
   7.07       13.61   5.18          23.4           13.06  12.26         560.9

Versions tried, from seed 1                50,000,000
Accepted, and confirmed by a plain replay          12
Rejected                                   49,999,988
  the cars don't collide                            0
  misses two or more bounds                49,999,805
  misses only Sedan rest x                         49
  misses only Sedan rest y                         41
  misses only Sedan rest heading                    2
  misses only Hatchback rest x                     35
  misses only Hatchback rest y                     28
  misses only Hatchback rest heading               28

Bounds used
road grip                   0.07 to 0.13
impact x                    -0.3 to 0.3 m
impact y                    -0.3 to 0.3 m
impact direction            -10 to 10 deg
impact bounce               0 to 0.3
impact friction             0.4 to 1
Sedan speed                 20 to 110 km/h
Sedan mass                  1480 to 1560 kg
Sedan heading               -3 to 3 deg
Sedan rolling drag          0.01 to 0.15
Sedan contact forward       2 to 2.2 m
Sedan contact left          -0.2 to 0.2 m
Sedan rest x                13.1 to 14.1 m
Sedan rest y                5 to 6 m
Sedan rest heading          15 to 35 deg
Hatchback speed             0 to 90 km/h
Hatchback mass              1140 to 1220 kg
Hatchback heading           87 to 93 deg
Hatchback rolling drag      0.01 to 0.15
Hatchback contact forward   -0.95 to -0.65 m
Hatchback contact left      0.6 to 0.8 m
Hatchback rest x            12.5 to 13.5 m
Hatchback rest y            11.7 to 12.7 m
Hatchback rest heading      183 to 203 deg
Sedan length, width         4.7, 1.8 m
Sedan wheelbase, track      2.82, 1.53 m
Sedan locked wheels         none
Hatchback length, width     4.1, 1.75 m
Hatchback wheelbase, track  2.46, 1.49 m
Hatchback locked wheels     none
