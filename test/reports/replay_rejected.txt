Crossroads: a sedan hits the side of a hatchback
Version 30707022 from seed 2 is rejected.

Measurement                Value         Bounds
road grip                  0.63885254    0.62 to 0.78
impact x                   -0.24746992   -0.3 to 0.3 m
impact y                   -0.059979886  -0.3 to 0.3 m
impact direction           -6.148134     -10 to 10 deg
impact bounce              0.16807309    0 to 0.3
impact friction            0.8432956     0.4 to 1
Sedan speed                94.23266      20 to 110 km/h
Sedan mass                 1487.8795     1480 to 1560 kg
Sedan heading              -2.2658353    -3 to 3 deg
Sedan rolling drag         0.010451011   0.01 to 0.15
Sedan contact forward      2.1746166     2 to 2.2 m
Sedan contact left         -0.16279444   -0.2 to 0.2 m
Sedan rest x               23.849356     13.1 to 14.1 m    MISSED
Sedan rest y               10.180408     5 to 6 m          MISSED
Sedan rest heading         33.189827     15 to 35 deg
Hatchback speed            46.513393     0 to 90 km/h
Hatchback mass             1175.0104     1140 to 1220 kg
Hatchback heading          91.25882      87 to 93 deg
Hatchback rolling drag     0.0807028     0.01 to 0.15
Hatchback contact forward  -0.77031267   -0.95 to -0.65 m
Hatchback contact left     0.7063221     0.6 to 0.8 m
Hatchback rest x           28.484812     12.5 to 13.5 m    MISSED
Hatchback rest y           21.09762      11.7 to 12.7 m    MISSED
Hatchback rest heading     336.7168      183 to 203 deg    MISSED

Time, s  Sedan x, m   y, m  heading, deg  Hatchback x, m   y, m  heading, deg
   0.00       -2.41   0.19          -2.3            0.44   0.73          91.3
   0.10       -0.91   0.39           7.5            1.78   1.63         138.1
   0.20        0.55   0.60          16.2            3.07   2.49         184.7
   0.30        1.98   0.83          23.8            4.34   3.35         229.4
   0.40        3.37   1.08          30.3            5.58   4.19         271.8
   0.50        4.71   1.35          36.0            6.79   5.02         313.1
   0.60        6.01   1.64          40.8            7.95   5.81         354.1
   0.70        7.25   1.94          45.0            9.09   6.56         394.1
   0.80        8.44   2.25          48.5           10.23   7.31         432.0
   0.90        9.58   2.57          51.4           11.32   8.05         468.9
   1.00       10.66   2.90          53.7           12.36   8.77         505.8
   1.10       11.69   3.24          55.5           13.36   9.45         542.4
   1.20       12.67   3.58          56.9           14.35  10.12         577.1
   1.30       13.59   3.93          57.7           15.31  10.78         609.2
   1.40       14.45   4.29          58.0           16.24  11.44         639.5
   1.50       15.26   4.65          57.8           17.12  12.08         669.1
   1.60       16.01   5.01          57.1           17.96  12.67         698.3
   1.70       16.72   5.38          55.9           18.77  13.21         727.3
   1.80       17.36   5.74          54.1           19.57  13.74         754.6
   1.90       17.96   6.12          51.6           20.36  14.26         779.9
   2.00       18.50   6.49          48.6           21.12  14.77         803.5
   2.10       19.00   6.87          45.2           21.83  15.28         827.0
   2.20       19.47   7.23          42.1           22.48  15.78         850.5
   2.30       19.92   7.56          39.6           23.09  16.24         873.8
   2.40       20.36   7.87          37.7           23.65  16.65         896.9
   2.50       20.77   8.16          36.3           24.21  17.05         918.0
   2.60       21.15   8.42          35.4           24.74  17.45         936.4
   2.70       21.52   8.66          34.8           25.26  17.84         952.2
   2.80       21.85   8.88          34.3           25.76  18.24         965.6
   2.90       22.17   9.09          34.0           26.22  18.63         977.4
   3.00       22.45   9.27          33.7           26.63  19.01         988.3
   3.10       22.71   9.44          33.6           26.99  19.38         998.2
   3.20       22.95   9.59          33.4           27.30  19.73        1007.4
   3.30       23.15   9.73          33.3           27.56  20.05        1015.8
   3.40       23.33   9.84          33.3           27.77  20.33        1023.6
   3.50       23.49   9.94          33.2           27.95  20.57        1030.8
   3.60       23.61  10.03          33.2           28.09  20.76        1037.4
   3.70       23.71  10.09          33.2           28.21  20.91        1043.4
   3.80       23.78  10.14          33.2           28.30  21.00        1048.6
   3.90       23.83  10.17          33.2           28.38  21.05        1052.6
   4.00       23.85  10.18          33.2           28.44  21.08        1055.1
   4.10       23.85  10.18          33.2           28.47  21.10        1056.5
   4.20       23.85  10.18          33.2           28.48  21.10        1056.7
   4.22       23.85  10.18          33.2           28.48  21.10        1056.7
