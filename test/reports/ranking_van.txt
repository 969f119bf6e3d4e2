A van runs into a slow coupe

Speed at impact, km/h  All that fit    Middle 95%  Median
Van                    52.4 to 90.9  56.3 to 84.0    68.8
Coupe                   0.0 to 54.1   1.9 to 48.7    25.8
Another version that fits has about 1 chance in 1,770 of being outside a car's full range.
WARNING: Coupe fits near 0 km/h, where the search of its speed ends. Reversing wasn't tried.

The measurement that limits the answer most: Coupe rest heading
If it were known closely, it narrows  Van  Coupe
Coupe rest heading                    13%    15%
Van rest heading                      14%    15%
Coupe rest y                           8%     9%
impact bounce                         10%     8%
Van rest x                             1%     9%

Examples       Version  Van km/h  turns, deg  Coupe km/h  turns, deg
typical           8166      68.9         -31        25.8         133
slowest Van      46121      52.5           0        51.0          -3
fastest Van      57882      90.8         155         1.3        -222
slowest Coupe    79935      81.2         -24         0.0          84
fastest Coupe      681      54.3           0        54.0           0

Paths of the typical version (--replay VERSION prints any other)
Time, s  Van x, m   y, m  heading, deg  Coupe x, m  y, m  heading, deg
   0.00     -2.23  -0.04           0.0        1.87  0.53           0.0
   0.50      3.88  -0.31         -13.0        8.97  0.99          40.9
   1.00      8.23  -0.50         -22.5       14.32  1.34          74.6
   1.50     10.81  -0.61         -28.6       17.92  1.56         103.4
   2.00     11.64  -0.65         -31.0       19.77  1.69         125.7
   2.34     11.64  -0.65         -31.0       20.07  1.72         132.6

Versions tried, from seed 1                100,000
Accepted, and confirmed by a plain replay    3,539
Rejected                                    96,461
  the cars don't collide                     8,409
  misses two or more bounds                 74,937
  misses only Van rest x                     5,726
  misses only Van rest y                         0
  misses only Van rest heading                   0
  misses only Coupe rest x                   7,338
  misses only Coupe rest y                      51
  misses only Coupe rest heading                 0

Bounds used
road grip               0.65 to 0.75
impact x                -0.3 to 0.3 m
impact y                0 m
impact direction        0 deg
impact bounce           0 to 0.3
impact friction         0.4 to 1
Van speed               30 to 120 km/h
Van mass                1950 to 2050 kg
Van heading             0 deg
Van rolling drag        0.01 to 0.15
Van contact forward     2.3 m
Van contact left        -0.6 to 0.6 m
Van rest x              10 to 14 m
Van rest y              -3 to 3 m
Van rest heading        0 to 360 deg
Coupe speed             0 to 60 km/h
Coupe mass              1150 to 1250 kg
Coupe heading           0 deg
Coupe rolling drag      0.01 to 0.15
Coupe contact forward   -1.8 m
Coupe contact left      -0.6 to 0.6 m
Coupe rest x            18 to 22 m
Coupe rest y            -3 to 3 m
Coupe rest heading      0 to 360 deg
Van length, width       5, 2 m
Van wheelbase, track    3.00, 1.70 m
Van locked wheels       front_left, front_right, rear_left, rear_right
Coupe length, width     4.2, 1.7 m
Coupe wheelbase, track  2.52, 1.45 m
Coupe locked wheels     front_left, front_right, rear_left, rear_right
