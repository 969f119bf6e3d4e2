A taxi runs into a parked van

Speed at impact, km/h  All that fit    Middle 95%  Median
Taxi                   45.1 to 55.3  45.3 to 55.0    50.2
Van                      0.0 to 0.0    0.0 to 0.0     0.0
Another version that fits has about 1 chance in 50,453 of being outside a car's full range.

Speed before braking, km/h  All that fit  Skid marks, m
Taxi                        56.3 to 66.8        9 to 11

The measurement that limits the answer most: Taxi rest x
If it were known closely, it narrows  Taxi  Van
Taxi rest x                            90%   0%
Van rest x                             90%   0%

Examples      Version  Taxi km/h  turns, deg  Van km/h  turns, deg
typical        138160       50.2           0       0.0           0
slowest Taxi    88004       45.1           0       0.0           0
fastest Taxi    33057       55.2           0       0.0           0

Paths of the typical version (--replay VERSION prints any other)
Time, s  Taxi x, m  y, m  heading, deg  Van x, m  y, m  heading, deg
   0.00      -2.00  0.00           0.0      2.00  0.00           0.0
   0.50       0.87  0.00           0.0      4.87  0.00           0.0
   1.00       2.51  0.00           0.0      6.51  0.00           0.0
   1.43       2.95  0.00           0.0      6.95  0.00           0.0

Versions tried, from seed 1                199,307
Accepted, and confirmed by a plain replay  100,905
Rejected                                    98,402
  the cars don't collide                         0
  misses two or more bounds                 46,775
  misses only Taxi rest x                   51,627
  misses only Taxi rest y                        0
  misses only Taxi rest heading                  0
  misses only Van rest x                         0
  misses only Van rest y                         0
  misses only Van rest heading                   0

Bounds used
road grip              0.5
impact x               0 m
impact y               0 m
impact direction       0 deg
impact bounce          0
impact friction        0.4 to 1
Taxi speed             40 to 60 km/h
Taxi mass              1500 kg
Taxi heading           0 deg
Taxi rolling drag      0.01 to 0.15
Taxi contact forward   2 m
Taxi contact left      0 m
Taxi rest x            2 to 4 m
Taxi rest y            -0.5 to 0.5 m
Taxi rest heading      -5 to 5 deg
Van speed              0 km/h
Van mass               1500 kg
Van heading            0 deg
Van rolling drag       0.01 to 0.15
Van contact forward    -2 m
Van contact left       0 m
Van rest x             5.5 to 8.5 m
Van rest y             -0.5 to 0.5 m
Van rest heading       -5 to 5 deg
Taxi length, width     4.6, 1.8 m
Taxi wheelbase, track  2.76, 1.53 m
Taxi locked wheels     front_left, front_right, rear_left, rear_right
Van length, width      4.8, 1.9 m
Van wheelbase, track   2.88, 1.62 m
Van locked wheels      front_left, front_right, rear_left, rear_right
