Crossroads: a sedan hits the side of a hatchback

Speed at impact, km/h  All that fit    Middle 95%  Median
Sedan                  62.2 to 71.2  62.2 to 71.2    65.7
Hatchback              31.4 to 40.0  31.4 to 40.0    35.5
WARNING: Few versions fit, so these ranges are likely too narrow. Raise --tries or use --home-in.

Speed before braking, km/h  All that fit  Skid marks, m
Hatchback                   31.4 to 40.0              0

It takes 100 fits to say which measurement limits the answer most.

Examples           Version  Sedan km/h  turns, deg  Hatchback km/h  turns, deg
typical             696691        63.5          33            36.5         471
slowest Sedan       661966        62.3          24            34.2         473
fastest Sedan       629992        71.2          29            39.9         458
slowest Hatchback   636224        65.7          21            31.4         453
fastest Hatchback   629992        71.2          29            39.9         458

Paths of the typical version (--replay VERSION prints any other)
Time, s  Sedan x, m  y, m  heading, deg  Hatchback x, m   y, m  heading, deg
   0.00       -2.05  0.02          -2.9            0.74   0.73          88.6
   0.50        3.14  0.79          32.1            4.57   4.11         232.7
   1.00        7.22  1.93          44.5            7.67   7.01         340.6
   1.50       10.05  3.31          39.4           10.13   9.09         426.9
   2.00       11.94  4.46          32.1           11.79  10.93         489.8
   2.50       13.07  5.11          30.6           12.42  12.04         543.2
   3.00       13.41  5.30          30.4           12.76  12.49         559.8
   3.27       13.41  5.30          30.4           12.82  12.51         559.6

Versions tried, from seed 1                1,000,000
Accepted, and confirmed by a plain replay          9
Rejected                                     999,991
  the cars don't collide                           0
  misses two or more bounds                  999,837
  misses only Sedan rest x                        89
  misses only Sedan rest y                         4
  misses only Sedan rest heading                   1
  misses only Hatchback rest x                    25
  misses only Hatchback rest y                    11
  misses only Hatchback rest heading              24

Bounds used
road grip                   0.62 to 0.78
impact x                    -0.3 to 0.3 m
impact y                    -0.3 to 0.3 m
impact direction            -10 to 10 deg
impact bounce               0 to 0.3
impact friction             0.4 to 1
Sedan speed                 20 to 110 km/h
Sedan mass                  1480 to 1560 kg
Sedan heading               -3 to 3 deg
Sedan rolling drag          0.01 to 0.15
Sedan contact forward       2 to 2.2 m
Sedan contact left          -0.2 to 0.2 m
Sedan rest x                13.1 to 14.1 m
Sedan rest y                5 to 6 m
Sedan rest heading          15 to 35 deg
Hatchback speed             0 to 90 km/h
Hatchback mass              1140 to 1220 kg
Hatchback heading           87 to 93 deg
Hatchback rolling drag      0.01 to 0.15
Hatchback contact forward   -0.95 to -0.65 m
Hatchback contact left      0.6 to 0.8 m
Hatchback rest x            12.5 to 13.5 m
Hatchback rest y            11.7 to 12.7 m
Hatchback rest heading      183 to 203 deg
Sedan length, width         4.7, 1.8 m
Sedan wheelbase, track      2.82, 1.53 m
Sedan locked wheels         front_left, front_right
Hatchback length, width     4.1, 1.75 m
Hatchback wheelbase, track  2.46, 1.49 m
Hatchback locked wheels     rear_left
