Offset head-on

Speed at impact, km/h   All that fit     Middle 95%  Median
Sedan                  66.9 to 112.6  73.0 to 107.3    87.5
SUV                     18.4 to 51.0   22.6 to 48.0    34.3
Another version that fits has about 1 chance in 198 of being outside a car's full range.

The measurement that limits the answer most: Sedan contact left
If it were known closely, it narrows  Sedan  SUV
Sedan contact left                      49%  48%
impact bounce                           48%  46%
SUV contact left                        11%  10%
SUV heading                              4%   5%
impact x                                 2%   6%

Examples         Version  Sedan km/h  turns, deg  SUV km/h  turns, deg
typical        104999927        87.8          84      34.3          19
slowest Sedan   88051609        66.9          79      18.5          18
fastest Sedan  102247044       112.6          85      48.4          14
slowest SUV     88051609        66.9          79      18.5          18
fastest SUV    198320138       109.8          80      50.9          16

Paths of the typical version (--replay VERSION prints any other)
Time, s  Sedan x, m   y, m  heading, deg  SUV x, m  y, m  heading, deg
   0.00       -2.03  -0.82           2.5      2.19  0.30         178.6
   0.50       -0.75  -1.77          54.9      4.60  1.41         195.0
   1.00       -0.09  -1.97          83.7      6.34  1.91         196.6
   1.50       -0.02  -1.94          86.4      7.26  2.17         197.2
   1.82       -0.02  -1.94          86.4      7.41  2.22         197.2

Versions tried, from seed 1                200,000,000
Accepted, and confirmed by a plain replay          395
Rejected                                   199,999,605
  the cars don't collide                             0
  misses two or more bounds                199,992,229
  misses only Sedan rest x                         356
  misses only Sedan rest y                         252
  misses only Sedan rest heading                   461
  misses only SUV rest x                         5,251
  misses only SUV rest y                           304
  misses only SUV rest heading                     752

Bounds used
road grip               0.52 to 0.68
impact x                -0.3 to 0.3 m
impact y                -0.3 to 0.3 m
impact direction        -10 to 10 deg
impact bounce           0 to 0.3
impact friction         0.4 to 1
Sedan speed             0 to 150 km/h
Sedan mass              1360 to 1440 kg
Sedan heading           -3 to 3 deg
Sedan rolling drag      0.01 to 0.15
Sedan contact forward   1.95 to 2.15 m
Sedan contact left      0.4 to 0.6 m
Sedan rest x            -0.45 to 0.05 m
Sedan rest y            -1.95 to -1.45 m
Sedan rest heading      77.6 to 87.6 deg
SUV speed               0 to 150 km/h
SUV mass                1960 to 2040 kg
SUV heading             175 to 181 deg
SUV rolling drag        0.01 to 0.15
SUV contact forward     2.1 to 2.3 m
SUV contact left        0.45 to 0.65 m
SUV rest x              7.05 to 7.55 m
SUV rest y              1.75 to 2.25 m
SUV rest heading        -171.9 to -161.9 deg
Sedan length, width     4.5, 1.8 m
Sedan wheelbase, track  2.70, 1.53 m
Sedan locked wheels     front_left
SUV length, width       4.8, 1.9 m
SUV wheelbase, track    2.88, 1.62 m
SUV locked wheels       front_left, front_right
