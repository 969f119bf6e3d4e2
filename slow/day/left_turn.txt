Left turn across traffic

Speed at impact, km/h  All that fit    Middle 95%  Median
Wagon                  64.5 to 79.8  65.5 to 78.2    72.9
Coupe                  18.0 to 30.2  19.6 to 29.3    24.1
Another version that fits has about 1 chance in 98 of being outside a car's full range.

The measurement that limits the answer most: road grip
If it were known closely, it narrows  Wagon  Coupe
road grip                               55%     6%
impact bounce                            2%    37%
Wagon heading                            1%    30%
Coupe contact forward                    1%    11%
Coupe contact left                       0%    11%

Examples         Version  Wagon km/h  turns, deg  Coupe km/h  turns, deg
typical         93676810        72.7           3        23.9        -524
slowest Wagon  119121619        64.6           1        20.8        -524
fastest Wagon    3643913        79.8           7        28.2        -533
slowest Coupe    6861103        67.0          -1        18.1        -523
fastest Coupe   91887624        77.4           7        30.2        -523

Paths of the typical version (--replay VERSION prints any other)
Time, s  Wagon x, m  y, m  heading, deg  Coupe x, m   y, m  heading, deg
   0.00       -2.05  0.03           0.8        0.21  -1.70         125.3
   0.50        3.91  1.08          20.5        3.07  -0.23         -63.8
   1.00        8.78  2.18          23.5        5.78   1.07        -200.4
   1.50       12.56  3.22          15.4        8.00   2.19        -298.4
   2.00       15.35  3.89           8.8        9.93   3.12        -354.9
   2.50       17.15  4.18           6.0       11.51   3.58        -383.2
   3.00       17.91  4.23           4.4       12.43   3.44        -398.0
   3.50       17.94  4.23           4.3       12.74   3.21        -398.9
   3.66       17.94  4.23           4.3       12.75   3.19        -399.0

Versions tried, from seed 1                200,000,000
Accepted, and confirmed by a plain replay          196
Rejected                                   199,999,804
  the cars don't collide                             0
  misses two or more bounds                199,994,440
  misses only Wagon rest x                       2,458
  misses only Wagon rest y                         162
  misses only Wagon rest heading                    15
  misses only Coupe rest x                         237
  misses only Coupe rest y                         253
  misses only Coupe rest heading                 2,239

Bounds used
road grip               0.42 to 0.58
impact x                -0.3 to 0.3 m
impact y                -0.3 to 0.3 m
impact direction        -25 to -5 deg
impact bounce           0 to 0.3
impact friction         0.4 to 1
Wagon speed             0 to 150 km/h
Wagon mass              1510 to 1590 kg
Wagon heading           -3 to 3 deg
Wagon rolling drag      0.01 to 0.15
Wagon contact forward   2.05 to 2.25 m
Wagon contact left      -0.4 to -0.2 m
Wagon rest x            17.9 to 18.9 m
Wagon rest y            4.1 to 5.1 m
Wagon rest heading      -7 to 13 deg
Coupe speed             0 to 150 km/h
Coupe mass              1160 to 1240 kg
Coupe heading           122 to 128 deg
Coupe rolling drag      0.01 to 0.15
Coupe contact forward   1.1 to 1.3 m
Coupe contact left      -0.82 to -0.62 m
Coupe rest x            12.6 to 13.6 m
Coupe rest y            2.9 to 3.9 m
Coupe rest heading      -47.5 to -27.5 deg
Wagon length, width     4.7, 1.8 m
Wagon wheelbase, track  2.82, 1.53 m
Wagon locked wheels     front_left, front_right, rear_right
Coupe length, width     4.3, 1.75 m
Coupe wheelbase, track  2.58, 1.49 m
Coupe locked wheels     front_right
