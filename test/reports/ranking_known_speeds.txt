Crossroads: a sedan hits the side of a hatchback

Speed at impact, km/h  All that fit    Middle 95%  Median
Sedan                  68.0 to 68.0  68.0 to 68.0    68.0
Hatchback              35.0 to 35.0  35.0 to 35.0    35.0
Another version that fits has about 1 chance in 1,006 of being outside a car's full range.

No one measurement clearly limits the answer most.

Examples  Version  Sedan km/h  turns, deg  Hatchback km/h  turns, deg
typical        19        68.0          30            35.0         475

Paths of the typical version (--replay VERSION prints any other)
Time, s  Sedan x, m   y, m  heading, deg  Hatchback x, m   y, m  heading, deg
   0.00       -2.07  -0.07           0.7            0.72   0.94          90.2
   0.50        3.11   0.95          34.7            4.75   4.58         243.8
   1.00        7.01   2.35          43.0            7.93   7.62         358.7
   1.50        9.66   3.90          34.4           10.49   9.84         444.8
   2.00       11.52   5.01          30.9           11.89  11.68         514.4
   2.50       12.62   5.64          30.4           12.49  12.66         559.4
   3.00       12.94   5.83          30.3           12.86  12.96         565.1
   3.20       12.94   5.83          30.3           12.89  12.98         565.0

Versions tried, from seed 1                20,000
Accepted, and confirmed by a plain replay   2,012
Rejected                                   17,988
  the cars don't collide                        0
  misses two or more bounds                13,005
  misses only Sedan rest x                  2,115
  misses only Sedan rest y                     18
  misses only Sedan rest heading               35
  misses only Hatchback rest x              1,216
  misses only Hatchback rest y                168
  misses only Hatchback rest heading        1,431

Bounds used
road grip                   0.62 to 0.78
impact x                    -0.3 to 0.3 m
impact y                    -0.3 to 0.3 m
impact direction            -10 to 10 deg
impact bounce               0 to 0.3
impact friction             0.4 to 1
Sedan speed                 68 km/h
Sedan mass                  1480 to 1560 kg
Sedan heading               -3 to 3 deg
Sedan rolling drag          0.01 to 0.15
Sedan contact forward       2 to 2.2 m
Sedan contact left          -0.2 to 0.2 m
Sedan rest x                12.1 to 15.1 m
Sedan rest y                4 to 7 m
Sedan rest heading          5 to 45 deg
Hatchback speed             35 km/h
Hatchback mass              1140 to 1220 kg
Hatchback heading           87 to 93 deg
Hatchback rolling drag      0.01 to 0.15
Hatchback contact forward   -0.95 to -0.65 m
Hatchback contact left      0.6 to 0.8 m
Hatchback rest x            11.5 to 14.5 m
Hatchback rest y            10.7 to 13.7 m
Hatchback rest heading      163 to 223 deg
Sedan length, width         4.7, 1.8 m
Sedan wheelbase, track      2.82, 1.53 m
Sedan locked wheels         front_left, front_right
Hatchback length, width     4.1, 1.75 m
Hatchback wheelbase, track  2.46, 1.49 m
Hatchback locked wheels     rear_left
