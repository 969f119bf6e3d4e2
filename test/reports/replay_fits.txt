Crossroads: a sedan hits the side of a hatchback
Version 30707022 from seed 1 fits.

Measurement                Value        Bounds
road grip                  0.7238529    0.62 to 0.78
impact x                   -0.2480798   -0.3 to 0.3 m
impact y                   -0.22627535  -0.3 to 0.3 m
impact direction           -5.9239902   -10 to 10 deg
impact bounce              0.15397587   0 to 0.3
impact friction            0.6340388    0.4 to 1
Sedan speed                67.328766    20 to 110 km/h
Sedan mass                 1537.6995    1480 to 1560 kg
Sedan heading              1.5516295    -3 to 3 deg
Sedan rolling drag         0.08343293   0.01 to 0.15
Sedan contact forward      2.159935     2 to 2.2 m
Sedan contact left         -0.0936934   -0.2 to 0.2 m
Sedan rest x               13.336587    13.1 to 14.1 m
Sedan rest y               5.1310353    5 to 6 m
Sedan rest heading         21.493507    15 to 35 deg
Hatchback speed            34.61954     0 to 90 km/h
Hatchback mass             1157.5479    1140 to 1220 kg
Hatchback heading          90.75161     87 to 93 deg
Hatchback rolling drag     0.1233917    0.01 to 0.15
Hatchback contact forward  -0.8149746   -0.95 to -0.65 m
Hatchback contact left     0.7377313    0.6 to 0.8 m
Hatchback rest x           12.950276    12.5 to 13.5 m
Hatchback rest y           11.793727    11.7 to 12.7 m
Hatchback rest heading     200.12189    183 to 203 deg

Time, s  Sedan x, m   y, m  heading, deg  Hatchback x, m   y, m  heading, deg
   0.00       -2.41  -0.19           1.6            0.48   0.60          90.8
   0.10       -1.29   0.01           8.9            1.41   1.36         123.4
   0.20       -0.22   0.22          15.0            2.27   2.08         156.0
   0.30        0.82   0.45          19.8            3.11   2.75         188.2
   0.40        1.81   0.70          23.4            3.92   3.41         218.1
   0.50        2.75   0.97          25.8            4.71   4.06         245.0
   0.60        3.64   1.25          27.2            5.47   4.70         269.6
   0.70        4.48   1.55          27.6            6.18   5.33         293.1
   0.80        5.27   1.86          27.0            6.84   5.92         315.9
   0.90        6.02   2.17          26.0            7.45   6.45         338.3
   1.00        6.73   2.47          24.8            8.03   6.92         360.6
   1.10        7.40   2.76          23.8            8.59   7.36         381.6
   1.20        8.04   3.02          23.0            9.14   7.79         400.5
   1.30        8.64   3.27          22.5            9.68   8.20         417.0
   1.40        9.21   3.50          22.2           10.21   8.60         431.4
   1.50        9.74   3.71          21.9           10.68   9.01         445.3
   1.60       10.24   3.91          21.8           11.08   9.41         459.3
   1.70       10.70   4.09          21.7           11.42   9.79         473.3
   1.80       11.12   4.26          21.6           11.69  10.15         487.3
   1.90       11.50   4.41          21.6           11.91  10.46         501.2
   2.00       11.85   4.55          21.6           12.08  10.73         514.8
   2.10       12.17   4.67          21.5           12.23  10.96         527.1
   2.20       12.44   4.78          21.5           12.36  11.16         537.3
   2.30       12.68   4.87          21.5           12.48  11.34         545.5
   2.40       12.88   4.95          21.5           12.59  11.49         551.7
   2.50       13.05   5.02          21.5           12.69  11.61         556.2
   2.60       13.17   5.07          21.5           12.77  11.70         558.9
   2.70       13.26   5.10          21.5           12.84  11.75         560.1
   2.80       13.32   5.12          21.5           12.90  11.78         560.2
   2.90       13.34   5.13          21.5           12.94  11.79         560.2
   3.00       13.34   5.13          21.5           12.95  11.79         560.1
   3.02       13.34   5.13          21.5           12.95  11.79         560.1
