Crossroads: a sedan hits the side of a hatchback

Speed at impact, km/h  All that fit    Middle 95%  Median
Sedan                  52.2 to 89.2  58.3 to 80.1    67.9
Hatchback              24.5 to 89.7  28.7 to 82.6    34.8
Another version that fits has about 1 chance in 587 of being outside a car's full range.
WARNING: Hatchback fits near 90 km/h, where the search of its speed ends. Speeds beyond that weren't tried.

Speed before braking, km/h   All that fit  Skid marks, m
Sedan                       77.0 to 111.0     20 to 22.5
Hatchback                    39.0 to 96.4     5.5 to 6.5

The measurement that limits the answer most: Hatchback rest y
If it were known closely, it narrows  Sedan  Hatchback
Hatchback rest y                        15%        61%
impact direction                         1%         9%
impact friction                          0%         8%
Hatchback rest x                        36%         1%
impact bounce                           27%         2%

Examples           Version  Sedan km/h  turns, deg  Hatchback km/h  turns, deg
typical             988877        67.9          27            34.7         525
slowest Sedan       650380        52.2          20            77.9         537
fastest Sedan       174242        89.1          36            34.1         756
slowest Hatchback   198570        79.6          24            24.5         527
fastest Hatchback   741124        63.1          27            89.7         548

Paths of the typical version (--seed 11 --replay VERSION prints any other)
Time, s  Sedan x, m   y, m  heading, deg  Hatchback x, m   y, m  heading, deg
   0.00       -2.16  -0.11          -2.2            0.66   0.58          88.7
   0.50        2.85   0.85          28.9            5.29   3.70         260.7
   1.00        6.74   2.19          34.3            9.09   6.29         398.4
   1.50        9.56   3.59          27.2           12.15   8.46         506.2
   2.00       11.62   4.57          25.3           14.30  10.13         587.5
   2.50       12.90   5.16          25.0           15.79  11.74         613.5
   3.00       13.37   5.38          24.9           16.28  13.18         614.7
   3.50       13.37   5.38          24.9           16.55  14.11         613.8
   4.00       13.37   5.38          24.9           16.67  14.50         613.3
   4.14       13.37   5.38          24.9           16.67  14.51         613.3

Versions tried, from seed 11               1,000,000
Accepted, and confirmed by a plain replay      1,174
Rejected                                     998,826
  the cars don't collide                           0
  misses two or more bounds                  979,907
  misses only Sedan rest x                    11,382
  misses only Sedan rest y                     3,394
  misses only Sedan rest heading               4,143
  misses only Hatchback rest x                     0
  misses only Hatchback rest y                     0
  misses only Hatchback rest heading               0

Bounds used
road grip                   0.62 to 0.78
impact x                    -0.3 to 0.3 m
impact y                    -0.3 to 0.3 m
impact direction            -10 to 10 deg
impact bounce               0 to 0.3
impact friction             0.4 to 1
Sedan speed                 20 to 110 km/h
Sedan mass                  1480 to 1560 kg
Sedan heading               -3 to 3 deg
Sedan rolling drag          0.01 to 0.15
Sedan contact forward       2 to 2.2 m
Sedan contact left          -0.2 to 0.2 m
Sedan rest x                13.1 to 14.1 m
Sedan rest y                5 to 6 m
Sedan rest heading          15 to 35 deg
Hatchback speed             0 to 90 km/h
Hatchback mass              1140 to 1220 kg
Hatchback heading           87 to 93 deg
Hatchback rolling drag      0.01 to 0.15
Hatchback contact forward   -0.95 to -0.65 m
Hatchback contact left      0.6 to 0.8 m
Hatchback rest x            -1000 to 1000 m
Hatchback rest y            -1000 to 1000 m
Hatchback rest heading      0 to 360 deg
Sedan length, width         4.7, 1.8 m
Sedan wheelbase, track      2.82, 1.53 m
Sedan locked wheels         front_left, front_right
Hatchback length, width     4.1, 1.75 m
Hatchback wheelbase, track  2.46, 1.49 m
Hatchback locked wheels     rear_left
