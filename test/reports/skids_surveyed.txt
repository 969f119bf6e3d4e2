Crossroads: a sedan hits the side of a hatchback

NOTHING FITS. No version that was tried meets every bound, so there are no speeds to report.
No bound was loosened. A fit may still exist: narrow bounds can need more --tries or --home-in.
Every version with an impact misses at least two bounds.

Versions tried, from seed 1                100,000
Accepted, and confirmed by a plain replay        0
Rejected                                   100,000
  the cars don't collide                         0
  misses two or more bounds                100,000
  misses only Sedan rest x                       0
  misses only Sedan rest y                       0
  misses only Sedan rest heading                 0
  misses only Hatchback rest x                   0
  misses only Hatchback rest y                   0
  misses only Hatchback rest heading             0

Bounds used
road grip                   0.62 to 0.78
impact x                    -0.3 to 0.3 m
impact y                    -0.3 to 0.3 m
impact direction            -10 to 10 deg
impact bounce               0 to 0.3
impact friction             0.4 to 1
Sedan speed                 20 to 110 km/h
Sedan mass                  1480 to 1560 kg
Sedan heading               -3 to 3 deg
Sedan rolling drag          0.01 to 0.15
Sedan contact forward       2 to 2.2 m
Sedan contact left          -0.2 to 0.2 m
Sedan rest x                13.55 to 13.65 m
Sedan rest y                5.45 to 5.55 m
Sedan rest heading          23 to 27 deg
Hatchback speed             0 to 90 km/h
Hatchback mass              1140 to 1220 kg
Hatchback heading           87 to 93 deg
Hatchback rolling drag      0.01 to 0.15
Hatchback contact forward   -0.95 to -0.65 m
Hatchback contact left      0.6 to 0.8 m
Hatchback rest x            12.95 to 13.05 m
Hatchback rest y            12.15 to 12.25 m
Hatchback rest heading      191 to 195 deg
Sedan length, width         4.7, 1.8 m
Sedan wheelbase, track      2.82, 1.53 m
Sedan locked wheels         front_left, front_right
Hatchback length, width     4.1, 1.75 m
Hatchback wheelbase, track  2.46, 1.49 m
Hatchback locked wheels     rear_left
