The Hatchback was backing out

Speed at impact, km/h  All that fit    Middle 95%  Median
Sedan                  61.5 to 74.4  63.0 to 73.4    68.7
Hatchback               -9.4 to 0.0  -8.1 to -0.3    -4.1
Another version that fits has about 1 chance in 111 of being outside a car's full range.
WARNING: Hatchback fits near 0 km/h, where the search of its speed ends. Speeds beyond that weren't tried.

The measurement that limits the answer most: road grip
If it were known closely, it narrows  Sedan  Hatchback
road grip                               45%         0%
Sedan heading                            1%        21%
impact bounce                            9%         0%
Sedan rolling drag                       7%         1%
Hatchback contact forward                1%         7%

Examples           Version  Sedan km/h  turns, deg  Hatchback km/h  turns, deg
typical            3249966        68.5         -12            -4.0         259
slowest Sedan      3760977        61.6         -13            -3.6         263
fastest Sedan      3097650        74.3          -9            -2.5         259
slowest Hatchback  4156214        70.6         -15            -9.3         263
fastest Hatchback  1672334        68.4          -9             0.0         258

Paths of the typical version (--replay VERSION prints any other)
Time, s  Sedan x, m   y, m  heading, deg  Hatchback x, m  y, m  heading, deg
   0.00       -2.03   0.21          -0.5            0.80  1.02          88.3
   0.50        2.87  -0.51         -13.1            5.53  1.03         196.2
   1.00        6.80  -1.36         -12.8            9.34  1.34         262.8
   1.50        9.80  -2.03         -12.4           11.63  1.59         317.0
   2.00       11.88  -2.48         -12.4           12.90  1.50         346.4
   2.50       13.04  -2.74         -12.4           13.54  1.35         347.7
   2.90       13.31  -2.80         -12.4           13.62  1.33         347.8

Versions tried, from seed 1                5,000,000
Accepted, and confirmed by a plain replay        222
Rejected                                   4,999,778
  the cars don't collide                           0
  misses two or more bounds                4,996,534
  misses only Sedan rest x                     2,016
  misses only Sedan rest y                       139
  misses only Sedan rest heading                   0
  misses only Hatchback rest x                   718
  misses only Hatchback rest y                   101
  misses only Hatchback rest heading             270

Bounds used
road grip                   0.62 to 0.78
impact x                    -0.3 to 0.3 m
impact y                    -0.3 to 0.3 m
impact direction            -10 to 10 deg
impact bounce               0 to 0.3
impact friction             0.4 to 1
Sedan speed                 20 to 110 km/h
Sedan mass                  1480 to 1560 kg
Sedan heading               -3 to 3 deg
Sedan rolling drag          0.01 to 0.15
Sedan contact forward       2 to 2.2 m
Sedan contact left          -0.2 to 0.2 m
Sedan rest x                12.85 to 13.85 m
Sedan rest y                -3.69 to -2.69 m
Sedan rest heading          336.7 to 356.7 deg
Hatchback speed             -30 to 0 km/h
Hatchback mass              1140 to 1220 kg
Hatchback heading           87 to 93 deg
Hatchback rolling drag      0.01 to 0.15
Hatchback contact forward   -0.95 to -0.65 m
Hatchback contact left      0.6 to 0.8 m
Hatchback rest x            12.93 to 13.93 m
Hatchback rest y            0.41 to 1.41 m
Hatchback rest heading      347.1 to 367.1 deg
Sedan length, width         4.7, 1.8 m
Sedan wheelbase, track      2.82, 1.53 m
Sedan locked wheels         front_left, front_right
Hatchback length, width     4.1, 1.75 m
Hatchback wheelbase, track  2.46, 1.49 m
Hatchback locked wheels     rear_left
