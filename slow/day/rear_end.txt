Rear-end

Speed at impact, km/h  All that fit    Middle 95%  Median
Van                    83.1 to 83.2  83.1 to 83.2    83.1
Hatchback              29.8 to 29.9  29.8 to 29.9    29.8
WARNING: Few versions fit, so these ranges are likely too narrow. Raise --tries or use --home-in.

It takes 100 fits to say which measurement limits the answer most.

Examples             Version  Van km/h  turns, deg  Hatchback km/h  turns, deg
typical            141115220      83.1         -23            29.8         172
slowest Van        141115220      83.1         -23            29.8         172
fastest Van        141115220      83.1         -23            29.8         172
slowest Hatchback  141115220      83.1         -23            29.8         172
fastest Hatchback  141115220      83.1         -23            29.8         172

Paths of the typical version (--replay VERSION prints any other)
Time, s  Van x, m  y, m  heading, deg  Hatchback x, m   y, m  heading, deg
   0.00     -2.12  0.12           0.5            2.06  -0.42           2.1
   0.50      5.29  0.44          -8.7           10.86  -0.53           2.1
   1.00     10.71  0.68         -15.6           18.60  -0.33          13.0
   1.50     14.14  0.83         -20.2           25.10   0.51          44.3
   2.00     15.57  0.89         -22.4           29.94   1.88          89.7
   2.50     15.62  0.89         -22.5           32.88   2.99         135.4
   3.00     15.62  0.89         -22.5           34.34   3.26         169.5
   3.50     15.62  0.89         -22.5           34.84   3.29         174.3
   3.51     15.62  0.89         -22.5           34.84   3.29         174.3

Versions tried, from seed 1                200,000,000
Accepted, and confirmed by a plain replay            1
Rejected                                   199,999,999
  the cars don't collide                    99,939,381
  misses two or more bounds                100,060,576
  misses only Van rest x                             8
  misses only Van rest y                             0
  misses only Van rest heading                       0
  misses only Hatchback rest x                      32
  misses only Hatchback rest y                       1
  misses only Hatchback rest heading                 1

Bounds used
road grip                   0.72 to 0.88
impact x                    -0.3 to 0.3 m
impact y                    -0.3 to 0.3 m
impact direction            -10 to 10 deg
impact bounce               0 to 0.3
impact friction             0.4 to 1
Van speed                   0 to 150 km/h
Van mass                    1860 to 1940 kg
Van heading                 -3 to 3 deg
Van rolling drag            0.01 to 0.15
Van contact forward         2.2 to 2.4 m
Van contact left            -0.4 to -0.2 m
Van rest x                  15.6 to 15.8 m
Van rest y                  0.8 to 1 m
Van rest heading            -23.8 to -17.8 deg
Hatchback speed             0 to 150 km/h
Hatchback mass              1060 to 1140 kg
Hatchback heading           -1 to 5 deg
Hatchback rolling drag      0.01 to 0.15
Hatchback contact forward   -1.9 to -1.7 m
Hatchback contact left      0.15 to 0.35 m
Hatchback rest x            34.8 to 35 m
Hatchback rest y            3.2 to 3.4 m
Hatchback rest heading      169.3 to 175.3 deg
Van length, width           4.9, 1.9 m
Van wheelbase, track        2.94, 1.62 m
Van locked wheels           front_left, front_right, rear_left, rear_right
Hatchback length, width     3.9, 1.7 m
Hatchback wheelbase, track  2.34, 1.45 m
Hatchback locked wheels     rear_left, rear_right
