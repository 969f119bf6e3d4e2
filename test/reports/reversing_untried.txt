The Hatchback was backing out

Speed at impact, km/h  All that fit    Middle 95%  Median
Sedan                  63.6 to 73.0  63.6 to 73.0    68.0
Hatchback                0.0 to 3.1    0.0 to 3.1     0.4
WARNING: Few versions fit, so these ranges are likely too narrow. Raise --tries or use --home-in.
WARNING: Hatchback fits near 0 km/h, where the search of its speed ends. Reversing wasn't tried.

It takes 100 fits to say which measurement limits the answer most.

Examples            Version  Sedan km/h  turns, deg  Hatchback km/h  turns, deg
typical             3347989        68.0         -11             0.3         270
slowest Sedan       5029704        63.6         -11             0.1         263
fastest Sedan      11383394        72.9         -10             0.4         268
slowest Hatchback     38361        71.2          -9             0.0         273
fastest Hatchback  11343695        69.2          -9             3.1         275

Paths of the typical version (--replay VERSION prints any other)
Time, s  Sedan x, m   y, m  heading, deg  Hatchback x, m  y, m  heading, deg
   0.00       -2.20   0.22          -2.0            0.74  0.79          93.0
   0.50        2.80  -0.48         -16.9            5.26  0.87         213.7
   1.00        6.72  -1.46         -14.3            8.67  1.23         290.4
   1.50        9.69  -2.18         -13.6           10.63  1.24         348.4
   2.00       11.71  -2.66         -13.5           12.01  1.12         361.5
   2.50       12.78  -2.92         -13.5           12.88  1.14         362.6
   3.00       12.97  -2.96         -13.5           13.24  1.16         363.1
   3.15       12.97  -2.96         -13.5           13.25  1.16         363.2

Versions tried, from seed 1                20,000,000
Accepted, and confirmed by a plain replay          39
Rejected                                   19,999,961
  the cars don't collide                            0
  misses two or more bounds                19,998,961
  misses only Sedan rest x                        683
  misses only Sedan rest y                        143
  misses only Sedan rest heading                    0
  misses only Hatchback rest x                    134
  misses only Hatchback rest y                     20
  misses only Hatchback rest heading               20

Bounds used
road grip                   0.62 to 0.78
impact x                    -0.3 to 0.3 m
impact y                    -0.3 to 0.3 m
impact direction            -10 to 10 deg
impact bounce               0 to 0.3
impact friction             0.4 to 1
Sedan speed                 20 to 110 km/h
Sedan mass                  1480 to 1560 kg
Sedan heading               -3 to 3 deg
Sedan rolling drag          0.01 to 0.15
Sedan contact forward       2 to 2.2 m
Sedan contact left          -0.2 to 0.2 m
Sedan rest x                12.85 to 13.85 m
Sedan rest y                -3.69 to -2.69 m
Sedan rest heading          336.7 to 356.7 deg
Hatchback speed             0 to 20 km/h
Hatchback mass              1140 to 1220 kg
Hatchback heading           87 to 93 deg
Hatchback rolling drag      0.01 to 0.15
Hatchback contact forward   -0.95 to -0.65 m
Hatchback contact left      0.6 to 0.8 m
Hatchback rest x            12.93 to 13.93 m
Hatchback rest y            0.41 to 1.41 m
Hatchback rest heading      347.1 to 367.1 deg
Sedan length, width         4.7, 1.8 m
Sedan wheelbase, track      2.82, 1.53 m
Sedan locked wheels         front_left, front_right
Hatchback length, width     4.1, 1.75 m
Hatchback wheelbase, track  2.46, 1.49 m
Hatchback locked wheels     rear_left
