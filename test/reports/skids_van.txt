A van runs into a slow coupe

Speed at impact, km/h  All that fit    Middle 95%  Median
Van                    76.4 to 91.4  78.8 to 88.7    83.7
Coupe                    0.0 to 0.0    0.0 to 0.0     0.0
Another version that fits has about 1 chance in 1,405 of being outside a car's full range.

Speed before braking, km/h  All that fit  Skid marks, m
Coupe                       37.7 to 37.8              8

The measurement that limits the answer most: Van rest x
If it were known closely, it narrows  Van  Coupe
Van rest x                            38%     0%
Coupe rest x                           9%     0%
impact bounce                          8%     0%
Coupe mass                             5%     0%
impact x                               2%     0%

Examples     Version  Van km/h  turns, deg  Coupe km/h  turns, deg
typical        72507      83.7          -6         0.0         149
slowest Van    54700      76.4        -139         0.0         275
fastest Van    79663      91.3         -58         0.0          35

Paths of the typical version (--replay VERSION prints any other)
Time, s  Van x, m   y, m  heading, deg  Coupe x, m  y, m  heading, deg
   0.00     -2.03  -0.25           0.0        2.07  0.41           0.0
   0.50      4.01  -0.74          -2.6        8.96  1.23          46.1
   1.00      8.34  -1.09          -4.6       14.17  1.84          84.3
   1.50     10.95  -1.31          -5.8       17.68  2.25         117.2
   2.00     11.86  -1.38          -6.2       19.52  2.48         141.9
   2.35     11.86  -1.38          -6.2       19.83  2.54         149.0

Versions tried, from seed 1                100,000
Accepted, and confirmed by a plain replay    2,809
Rejected                                    97,191
  the cars don't collide                         0
  misses two or more bounds                 82,426
  misses only Van rest x                     6,240
  misses only Van rest y                         0
  misses only Van rest heading                   0
  misses only Coupe rest x                   8,194
  misses only Coupe rest y                     331
  misses only Coupe rest heading                 0

Bounds used
road grip               0.7
impact x                -0.3 to 0.3 m
impact y                0 m
impact direction        0 deg
impact bounce           0 to 0.3
impact friction         0.4 to 1
Van speed               30 to 120 km/h
Van mass                1950 to 2050 kg
Van heading             0 deg
Van rolling drag        0.01 to 0.15
Van contact forward     2.3 m
Van contact left        -0.6 to 0.6 m
Van rest x              10 to 14 m
Van rest y              -3 to 3 m
Van rest heading        0 to 360 deg
Coupe speed             0 km/h
Coupe mass              1150 to 1250 kg
Coupe heading           0 deg
Coupe rolling drag      0.01 to 0.15
Coupe contact forward   -1.8 m
Coupe contact left      -0.6 to 0.6 m
Coupe rest x            18 to 22 m
Coupe rest y            -3 to 3 m
Coupe rest heading      0 to 360 deg
Van length, width       5, 2 m
Van wheelbase, track    3.00, 1.70 m
Van locked wheels       front_left, front_right, rear_left, rear_right
Coupe length, width     4.2, 1.7 m
Coupe wheelbase, track  2.52, 1.45 m
Coupe locked wheels     front_left, front_right, rear_left, rear_right
