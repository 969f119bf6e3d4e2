Crossroads: a sedan hits the side of a hatchback

Speed at impact, km/h  All that fit    Middle 95%  Median
Sedan                  55.9 to 82.5  61.2 to 74.6    67.6
Hatchback              21.3 to 48.7  26.8 to 42.2    34.5
Another version that fits has about 1 chance in 51,260 of being outside a car's full range.

The measurement that limits the answer most: Hatchback rest y
If it were known closely, it narrows  Sedan  Hatchback
Hatchback rest y                         1%        37%
Sedan rest y                             0%        29%
impact bounce                            6%        21%
Sedan rest heading                       2%        21%
road grip                               22%         4%

Examples            Version  Sedan km/h  turns, deg  Hatchback km/h  turns, deg
typical            44977097        67.6          26            34.5         454
slowest Sedan      13719383        56.0          20            30.6         437
fastest Sedan       4355774        82.5          51            38.2         448
slowest Hatchback  39803236        72.4          10            21.4         458
fastest Hatchback   1199171        64.8          45            48.6         470

Paths of the typical version (--replay VERSION prints any other)
Time, s  Sedan x, m   y, m  heading, deg  Hatchback x, m   y, m  heading, deg
   0.00       -1.84  -0.10          -2.3            0.97   0.57          90.1
   0.50        3.17   0.69          28.8            5.31   3.81         234.3
   1.00        7.00   1.93          33.5            8.75   6.58         340.3
   1.50        9.73   3.23          26.2           11.43   8.47         423.0
   2.00       11.67   4.11          24.5           13.14  10.20         482.7
   2.50       12.78   4.60          24.2           13.64  11.24         532.2
   2.96       13.07   4.74          24.1           13.76  11.50         544.0

Versions tried, from seed 1                50,000,000
Accepted, and confirmed by a plain replay     102,519
Rejected                                   49,897,481
  the cars don't collide                            0
  misses two or more bounds                49,378,301
  misses only Sedan rest x                    254,306
  misses only Sedan rest y                      1,465
  misses only Sedan rest heading                1,986
  misses only Hatchback rest x                105,614
  misses only Hatchback rest y                 52,361
  misses only Hatchback rest heading          103,448

Bounds used
road grip                   0.62 to 0.78
impact x                    -0.3 to 0.3 m
impact y                    -0.3 to 0.3 m
impact direction            -10 to 10 deg
impact bounce               0 to 0.3
impact friction             0.4 to 1
Sedan speed                 20 to 110 km/h
Sedan mass                  1480 to 1560 kg
Sedan heading               -3 to 3 deg
Sedan rolling drag          0.01 to 0.15
Sedan contact forward       2 to 2.2 m
Sedan contact left          -0.2 to 0.2 m
Sedan rest x                11.6 to 15.6 m
Sedan rest y                3.5 to 7.5 m
Sedan rest heading          -5 to 55 deg
Hatchback speed             0 to 90 km/h
Hatchback mass              1140 to 1220 kg
Hatchback heading           87 to 93 deg
Hatchback rolling drag      0.01 to 0.15
Hatchback contact forward   -0.95 to -0.65 m
Hatchback contact left      0.6 to 0.8 m
Hatchback rest x            11 to 15 m
Hatchback rest y            10.2 to 14.2 m
Hatchback rest heading      163 to 223 deg
Sedan length, width         4.7, 1.8 m
Sedan wheelbase, track      2.82, 1.53 m
Sedan locked wheels         front_left, front_right
Hatchback length, width     4.1, 1.75 m
Hatchback wheelbase, track  2.46, 1.49 m
Hatchback locked wheels     rear_left
