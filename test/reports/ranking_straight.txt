Straight head-on

Speed at impact, km/h   All that fit     Middle 95%  Median
Sedan                  41.1 to 149.3  47.9 to 144.0    81.2
Van                      0.0 to 82.3    0.8 to 74.7    24.7
Another version that fits has about 1 chance in 458 of being outside a car's full range.
WARNING: Sedan fits near 150 km/h, where the search of its speed ends. Speeds beyond that weren't tried.
WARNING: Van fits near 0 km/h, where the search of its speed ends. Reversing wasn't tried.

The measurement that limits the answer most: impact bounce
If it were known closely, it narrows  Sedan  Van
impact bounce                           57%  55%

Examples       Version  Sedan km/h  turns, deg  Van km/h  turns, deg
typical         128058        81.3           0      24.5           0
slowest Sedan   129996        41.2           0       0.0           0
fastest Sedan   155798       149.2           0      78.9           0
slowest Van     129996        41.2           0       0.0           0
fastest Van      56343       147.9           0      82.3           0

Paths of the typical version (--replay VERSION prints any other)
Time, s  Sedan x, m  y, m  heading, deg  Van x, m  y, m  heading, deg
   0.00       -1.96  0.00           0.0      2.24  0.00         180.0
   0.50       -0.41  0.00           0.0      5.02  0.00         180.0
   1.00       -0.28  0.00           0.0      6.05  0.00         180.0
   1.06       -0.28  0.00           0.0      6.06  0.00         180.0

Versions tried, from seed 1                200,000
Accepted, and confirmed by a plain replay      916
Rejected                                   199,084
  the cars don't collide                         0
  misses two or more bounds                186,599
  misses only Sedan rest x                   5,269
  misses only Sedan rest y                       0
  misses only Sedan rest heading                 0
  misses only Van rest x                     7,216
  misses only Van rest y                         0
  misses only Van rest heading                   0

Bounds used
road grip               0.62 to 0.78
impact x                -0.3 to 0.3 m
impact y                0 m
impact direction        0 deg
impact bounce           0 to 0.3
impact friction         0.4 to 1
Sedan speed             0 to 150 km/h
Sedan mass              1460 to 1540 kg
Sedan heading           0 deg
Sedan rolling drag      0.01 to 0.15
Sedan contact forward   2 m
Sedan contact left      0 m
Sedan rest x            -1 to 0 m
Sedan rest y            -0.5 to 0.5 m
Sedan rest heading      -10 to 10 deg
Van speed               0 to 150 km/h
Van mass                1860 to 1940 kg
Van heading             180 deg
Van rolling drag        0.01 to 0.15
Van contact forward     2.2 m
Van contact left        0 m
Van rest x              5.5 to 6.5 m
Van rest y              -0.5 to 0.5 m
Van rest heading        170 to 190 deg
Sedan length, width     4.6, 1.8 m
Sedan wheelbase, track  2.76, 1.53 m
Sedan locked wheels     front_left, front_right, rear_left, rear_right
Van length, width       4.9, 1.9 m
Van wheelbase, track    2.94, 1.62 m
Van locked wheels       front_left, front_right, rear_left, rear_right
