Crossroads: a sedan hits the side of a hatchback

Speed at impact, km/h  All that fit    Middle 95%  Median
Sedan                  22.6 to 33.1  22.6 to 33.1    27.5
Hatchback              11.4 to 17.1  11.4 to 17.1    14.0
WARNING: Few versions fit, so these ranges are likely too narrow. Raise --tries or use --home-in.

It takes 100 fits to say which measurement limits the answer most.

Examples            Version  Sedan km/h  turns, deg  Hatchback km/h  turns, deg
typical             7860039        27.5          25            13.7         466
slowest Sedan       2196191        22.6          24            12.7         455
fastest Sedan      30225442        33.1          26            16.3         470
slowest Hatchback  46924625        25.1          26            11.5         462
fastest Hatchback  26788159        30.4          28            17.0         459

Paths of the typical version (--replay VERSION prints any other)
Time, s  Sedan x, m   y, m  heading, deg  Hatchback x, m   y, m  heading, deg
   0.00       -1.92  -0.47           2.6            0.96   0.58          89.1
   0.50        0.39  -0.07          18.7            2.75   2.16         152.6
   1.00        2.52   0.40          30.0            4.39   3.59         213.8
   1.50        4.47   0.93          37.4            5.91   4.96         265.8
   2.00        6.21   1.51          41.4            7.27   6.24         312.8
   2.50        7.74   2.12          42.2            8.47   7.34         357.9
   3.00        9.07   2.77          40.0            9.56   8.29         398.8
   3.50       10.20   3.42          35.5           10.58   9.16         431.0
   4.00       11.17   3.99          31.8           11.43   9.95         459.0
   4.50       12.02   4.46          29.8           12.05  10.65         486.5
   5.00       12.72   4.83          28.8           12.47  11.19         513.0
   5.50       13.27   5.12          28.3           12.78  11.58         534.1
   6.00       13.68   5.33          28.1           12.97  11.87         547.5
   6.50       13.93   5.46          28.0           13.03  12.03         554.2
   7.00       14.03   5.52          28.0           13.03  12.05         555.1
   7.07       14.03   5.52          28.0           13.03  12.05         555.1

Versions tried, from seed 1                50,000,000
Accepted, and confirmed by a plain replay          20
Rejected                                   49,999,980
  the cars don't collide                            0
  misses two or more bounds                49,999,456
  misses only Sedan rest x                        193
  misses only Sedan rest y                         78
  misses only Sedan rest heading                    2
  misses only Hatchback rest x                     80
  misses only Hatchback rest y                     67
  misses only Hatchback rest heading              104

Bounds used
road grip                   0.07 to 0.13
impact x                    -0.3 to 0.3 m
impact y                    -0.3 to 0.3 m
impact direction            -10 to 10 deg
impact bounce               0 to 0.3
impact friction             0.4 to 1
Sedan speed                 20 to 110 km/h
Sedan mass                  1480 to 1560 kg
Sedan heading               -3 to 3 deg
Sedan rolling drag          0.01 to 0.15
Sedan contact forward       2 to 2.2 m
Sedan contact left          -0.2 to 0.2 m
Sedan rest x                13.1 to 14.1 m
Sedan rest y                5 to 6 m
Sedan rest heading          15 to 35 deg
Hatchback speed             0 to 90 km/h
Hatchback mass              1140 to 1220 kg
Hatchback heading           87 to 93 deg
Hatchback rolling drag      0.01 to 0.15
Hatchback contact forward   -0.95 to -0.65 m
Hatchback contact left      0.6 to 0.8 m
Hatchback rest x            12.5 to 13.5 m
Hatchback rest y            11.7 to 12.7 m
Hatchback rest heading      183 to 203 deg
Sedan length, width         4.7, 1.8 m
Sedan wheelbase, track      2.82, 1.53 m
Sedan locked wheels         front_left, front_right
Hatchback length, width     4.1, 1.75 m
Hatchback wheelbase, track  2.46, 1.49 m
Hatchback locked wheels     rear_left
