Crossroads: a sedan hits the side of a hatchback

Speed at impact, km/h  All that fit    Middle 95%  Median
Sedan                  52.9 to 83.4  59.5 to 79.2    68.1
Hatchback              24.6 to 89.9  28.4 to 81.8    34.9
Another version that fits has about 1 chance in 561 of being outside a car's full range.
WARNING: Hatchback fits near 90 km/h, where the search of its speed ends. Speeds beyond that weren't tried.

The measurement that limits the answer most: Hatchback rest y
If it were known closely, it narrows  Sedan  Hatchback
Hatchback rest y                        12%        61%
impact friction                          2%        10%
impact direction                         1%         8%
Hatchback rest x                        36%         0%
Sedan heading                            0%         5%

Examples           Version  Sedan km/h  turns, deg  Hatchback km/h  turns, deg
typical              58521        68.1          22            34.8         482
slowest Sedan       771516        52.9          24            87.5         545
fastest Sedan       958703        83.3          30            29.1         492
slowest Hatchback   858852        76.4          22            24.6         599
fastest Hatchback   311364        71.0          27            89.9         786

Paths of the typical version (--replay VERSION prints any other)
Time, s  Sedan x, m   y, m  heading, deg  Hatchback x, m   y, m  heading, deg
   0.00       -1.89  -0.06           0.1            0.96   0.49          91.2
   0.50        3.05   1.06          26.0            5.56   3.74         242.1
   1.00        6.89   2.52          26.8            9.29   6.48         358.7
   1.50        9.79   3.79          23.3           12.34   8.57         449.1
   2.00       11.85   4.65          22.7           14.21  10.33         528.0
   2.50       13.05   5.15          22.6           15.44  11.51         571.3
   3.00       13.40   5.30          22.6           16.46  12.29         574.5
   3.50       13.40   5.30          22.6           17.15  12.76         573.7
   4.00       13.40   5.30          22.6           17.49  12.97         573.2
   4.23       13.40   5.30          22.6           17.52  12.99         573.1

Versions tried, from seed 1                1,000,000
Accepted, and confirmed by a plain replay      1,121
Rejected                                     998,879
  the cars don't collide                           0
  misses two or more bounds                  980,006
  misses only Sedan rest x                    11,290
  misses only Sedan rest y                     3,397
  misses only Sedan rest heading               4,186
  misses only Hatchback rest x                     0
  misses only Hatchback rest y                     0
  misses only Hatchback rest heading               0

Bounds used
road grip                   0.62 to 0.78
impact x                    -0.3 to 0.3 m
impact y                    -0.3 to 0.3 m
impact direction            -10 to 10 deg
impact bounce               0 to 0.3
impact friction             0.4 to 1
Sedan speed                 20 to 110 km/h
Sedan mass                  1480 to 1560 kg
Sedan heading               -3 to 3 deg
Sedan rolling drag          0.01 to 0.15
Sedan contact forward       2 to 2.2 m
Sedan contact left          -0.2 to 0.2 m
Sedan rest x                13.1 to 14.1 m
Sedan rest y                5 to 6 m
Sedan rest heading          15 to 35 deg
Hatchback speed             0 to 90 km/h
Hatchback mass              1140 to 1220 kg
Hatchback heading           87 to 93 deg
Hatchback rolling drag      0.01 to 0.15
Hatchback contact forward   -0.95 to -0.65 m
Hatchback contact left      0.6 to 0.8 m
Hatchback rest x            -1000 to 1000 m
Hatchback rest y            -1000 to 1000 m
Hatchback rest heading      0 to 360 deg
Sedan length, width         4.7, 1.8 m
Sedan wheelbase, track      2.82, 1.53 m
Sedan locked wheels         front_left, front_right
Hatchback length, width     4.1, 1.75 m
Hatchback wheelbase, track  2.46, 1.49 m
Hatchback locked wheels     rear_left
