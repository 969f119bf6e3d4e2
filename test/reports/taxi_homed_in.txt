A taxi runs into a parked van

Speed at impact, km/h  All that fit  Middle 95%  Median
Taxi                   45.1 to 55.3           -       -
Van                      0.0 to 0.0           -       -
A version outside these ranges may still exist.

Speed before braking, km/h  All that fit  Skid marks, m
Taxi                        56.3 to 66.8        9 to 11

It takes 100 fits to say which measurement limits the answer most.

Examples      Version  Taxi km/h  turns, deg  Van km/h  turns, deg
typical          S970       50.2           0       0.0           0
slowest Taxi    S3120       45.1           0       0.0           0
fastest Taxi    S1607       55.2           0       0.0           0

Paths of the typical version (--replay VERSION prints any other; an S version needs --from and the CSV)
Time, s  Taxi x, m  y, m  heading, deg  Van x, m  y, m  heading, deg
   0.00      -2.00  0.00           0.0      2.00  0.00           0.0
   0.50       0.87  0.00           0.0      4.87  0.00           0.0
   1.00       2.51  0.00           0.0      6.51  0.00           0.0
   1.43       2.95  0.00           0.0      6.95  0.00           0.0

Versions tried, from seed 1                50
Accepted, and confirmed by a plain replay  26
Rejected                                   24
  the cars don't collide                    0
  misses two or more bounds                12
  misses only Taxi rest x                  12
  misses only Taxi rest y                   0
  misses only Taxi rest heading             0
  misses only Van rest x                    0
  misses only Van rest y                    0
  misses only Van rest heading              0

Steered versions tried     18,368
Steered versions accepted   3,203
Steered versions rejected  15,165

Bounds used
road grip              0.5
impact x               0 m
impact y               0 m
impact direction       0 deg
impact bounce          0
impact friction        0.4 to 1
Taxi speed             40 to 60 km/h
Taxi mass              1500 kg
Taxi heading           0 deg
Taxi rolling drag      0.01 to 0.15
Taxi contact forward   2 m
Taxi contact left      0 m
Taxi rest x            2 to 4 m
Taxi rest y            -0.5 to 0.5 m
Taxi rest heading      -5 to 5 deg
Van speed              0 km/h
Van mass               1500 kg
Van heading            0 deg
Van rolling drag       0.01 to 0.15
Van contact forward    -2 m
Van contact left       0 m
Van rest x             5.5 to 8.5 m
Van rest y             -0.5 to 0.5 m
Van rest heading       -5 to 5 deg
Taxi length, width     4.6, 1.8 m
Taxi wheelbase, track  2.76, 1.53 m
Taxi locked wheels     front_left, front_right, rear_left, rear_right
Van length, width      4.8, 1.9 m
Van wheelbase, track   2.88, 1.62 m
Van locked wheels      front_left, front_right, rear_left, rear_right
