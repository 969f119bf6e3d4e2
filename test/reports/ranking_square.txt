A van runs into a slow coupe

Speed at impact, km/h  All that fit    Middle 95%  Median
Van                    52.4 to 91.4  56.1 to 84.6    67.9
Coupe                   0.0 to 54.1   1.8 to 49.2    27.5
Another version that fits has about 1 chance in 1,996 of being outside a car's full range.
WARNING: Coupe fits near 0 km/h, where the search of its speed ends. Reversing wasn't tried.

The measurement that limits the answer most: impact bounce
If it were known closely, it narrows  Van  Coupe
impact bounce                         19%    15%
Van rest x                             1%     7%
Coupe rest x                           7%     3%
road grip                              1%     0%

Examples       Version  Van km/h  turns, deg  Coupe km/h  turns, deg
typical          10439      67.8           0        27.4           0
slowest Van      46121      52.5           0        51.0           0
fastest Van      67614      91.4           0         1.4           0
slowest Coupe    14663      81.3           0         0.0           0
fastest Coupe      681      54.3           0        54.0           0

Paths of the typical version (--replay VERSION prints any other)
Time, s  Van x, m  y, m  heading, deg  Coupe x, m  y, m  heading, deg
   0.00     -2.47  0.00           0.0        1.63  0.00           0.0
   0.50      3.98  0.00           0.0        8.27  0.00           0.0
   1.00      8.75  0.00           0.0       13.24  0.00           0.0
   1.50     11.86  0.00           0.0       16.54  0.00           0.0
   2.00     13.31  0.00           0.0       18.18  0.00           0.0
   2.25     13.42  0.00           0.0       18.37  0.00           0.0

Versions tried, from seed 1                100,000
Accepted, and confirmed by a plain replay    3,992
Rejected                                    96,008
  the cars don't collide                     8,409
  misses two or more bounds                 74,979
  misses only Van rest x                     5,136
  misses only Van rest y                         0
  misses only Van rest heading                   0
  misses only Coupe rest x                   7,484
  misses only Coupe rest y                       0
  misses only Coupe rest heading                 0

Bounds used
road grip               0.65 to 0.75
impact x                -0.3 to 0.3 m
impact y                0 m
impact direction        0 deg
impact bounce           0 to 0.3
impact friction         0.4 to 1
Van speed               30 to 120 km/h
Van mass                1950 to 2050 kg
Van heading             0 deg
Van rolling drag        0.01 to 0.15
Van contact forward     2.3 m
Van contact left        0 m
Van rest x              10 to 14 m
Van rest y              -3 to 3 m
Van rest heading        -10 to 10 deg
Coupe speed             0 to 60 km/h
Coupe mass              1150 to 1250 kg
Coupe heading           0 deg
Coupe rolling drag      0.01 to 0.15
Coupe contact forward   -1.8 m
Coupe contact left      0 m
Coupe rest x            18 to 22 m
Coupe rest y            -3 to 3 m
Coupe rest heading      -10 to 10 deg
Van length, width       5, 2 m
Van wheelbase, track    3.00, 1.70 m
Van locked wheels       front_left, front_right, rear_left, rear_right
Coupe length, width     4.2, 1.7 m
Coupe wheelbase, track  2.52, 1.45 m
Coupe locked wheels     front_left, front_right, rear_left, rear_right
