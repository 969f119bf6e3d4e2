Crossroads: a sedan hits the side of a hatchback
Version S7 from theirs.csv fits.

Measurement                Value      Bounds
road grip                  0.6201     0.62 to 0.78
impact x                   0.2999     -0.3 to 0.3 m
impact y                   0.2999     -0.3 to 0.3 m
impact direction           6.3503     -10 to 10 deg
impact bounce              0.2186     0 to 0.3
impact friction            0.441      0.4 to 1
Sedan speed                54.951     20 to 110 km/h
Sedan mass                 1559.9999  1480 to 1560 kg
Sedan heading              -0.3982    -3 to 3 deg
Sedan rolling drag         0.0101     0.01 to 0.15
Sedan contact forward      2.0001     2 to 2.2 m
Sedan contact left         -0.1999    -0.2 to 0.2 m
Sedan rest x               13.104479  13.1 to 14.1 m
Sedan rest y               5.00904    5 to 6 m
Sedan rest heading         19.192505  15 to 35 deg
Hatchback speed            34.4999    0 to 90 km/h
Hatchback mass             1140.0001  1140 to 1220 kg
Hatchback heading          87.0001    87 to 93 deg
Hatchback rolling drag     0.0101     0.01 to 0.15
Hatchback contact forward  -0.9498    -0.95 to -0.65 m
Hatchback contact left     0.798      0.6 to 0.8 m
Hatchback rest x           12.506922  12.5 to 13.5 m
Hatchback rest y           12.687471  11.7 to 12.7 m
Hatchback rest heading     202.75598  183 to 203 deg

Time, s  Sedan x, m  y, m  heading, deg  Hatchback x, m   y, m  heading, deg
   0.00       -1.70  0.51          -0.4            1.15   1.21          87.0
   0.10       -0.75  0.68           5.6            1.93   1.92         118.0
   0.20        0.18  0.85          10.7            2.66   2.60         148.9
   0.30        1.07  1.03          14.8            3.36   3.24         179.7
   0.40        1.92  1.23          17.9            4.05   3.86         208.9
   0.50        2.73  1.44          20.0            4.71   4.48         235.6
   0.60        3.51  1.66          21.2            5.37   5.09         259.8
   0.70        4.26  1.90          21.7            5.98   5.68         282.4
   0.80        4.96  2.14          21.6            6.55   6.26         304.2
   0.90        5.64  2.38          21.2            7.09   6.79         325.5
   1.00        6.28  2.61          20.7            7.59   7.27         346.5
   1.10        6.89  2.83          20.3            8.07   7.71         367.2
   1.20        7.48  3.04          20.0            8.54   8.12         386.5
   1.30        8.04  3.24          19.7            9.01   8.52         404.0
   1.40        8.57  3.43          19.6            9.46   8.91         419.3
   1.50        9.07  3.60          19.4            9.91   9.30         432.8
   1.60        9.54  3.77          19.4           10.32   9.69         445.6
   1.70        9.98  3.92          19.3           10.67  10.07         458.4
   1.80       10.39  4.06          19.3           10.97  10.44         471.2
   1.90       10.77  4.20          19.3           11.21  10.79         484.1
   2.00       11.13  4.32          19.2           11.41  11.11         496.9
   2.10       11.45  4.43          19.2           11.56  11.38         509.6
   2.20       11.75  4.54          19.2           11.68  11.62         521.7
   2.30       12.02  4.63          19.2           11.79  11.83         532.4
   2.40       12.25  4.71          19.2           11.88  12.01         541.4
   2.50       12.46  4.79          19.2           11.98  12.18         548.8
   2.60       12.64  4.85          19.2           12.06  12.32         554.5
   2.70       12.79  4.90          19.2           12.14  12.44         558.6
   2.80       12.91  4.94          19.2           12.22  12.53         561.3
   2.90       13.00  4.97          19.2           12.29  12.59         562.7
   3.00       13.07  5.00          19.2           12.36  12.63         563.0
   3.10       13.10  5.01          19.2           12.42  12.65         563.0
   3.20       13.10  5.01          19.2           12.46  12.67         562.9
   3.30       13.10  5.01          19.2           12.49  12.68         562.8
   3.40       13.10  5.01          19.2           12.50  12.69         562.8
   3.48       13.10  5.01          19.2           12.51  12.69         562.8
