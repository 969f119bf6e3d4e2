A taxi runs into a parked van

NOTHING FITS. No version that was tried meets every bound, so there are no speeds to report.
No bound was loosened. A fit may still exist: narrow bounds can need more --tries.
Steering found no fit either. In the usual search:
Every version with an impact misses at least two bounds.

Versions tried, from seed 1                1,000
Accepted, and confirmed by a plain replay      0
Rejected                                   1,000
  the cars don't collide                       0
  misses two or more bounds                1,000
  misses only Taxi rest x                      0
  misses only Taxi rest y                      0
  misses only Taxi rest heading                0
  misses only Van rest x                       0
  misses only Van rest y                       0
  misses only Van rest heading                 0

Steered versions tried     15,510
Steered versions accepted       0
Steered versions rejected  15,510

Bounds used
road grip              0.5
impact x               0 m
impact y               0 m
impact direction       0 deg
impact bounce          0
impact friction        0.4 to 1
Taxi speed             70 to 90 km/h
Taxi mass              1500 kg
Taxi heading           0 deg
Taxi rolling drag      0.01 to 0.15
Taxi contact forward   2 m
Taxi contact left      0 m
Taxi rest x            2 to 4 m
Taxi rest y            -0.5 to 0.5 m
Taxi rest heading      -5 to 5 deg
Van speed              0 km/h
Van mass               1500 kg
Van heading            0 deg
Van rolling drag       0.01 to 0.15
Van contact forward    -2 m
Van contact left       0 m
Van rest x             5.5 to 8.5 m
Van rest y             -0.5 to 0.5 m
Van rest heading       -5 to 5 deg
Taxi length, width     4.6, 1.8 m
Taxi wheelbase, track  2.76, 1.53 m
Taxi locked wheels     front_left, front_right, rear_left, rear_right
Van length, width      4.8, 1.9 m
Van wheelbase, track   2.88, 1.62 m
Van locked wheels      front_left, front_right, rear_left, rear_right
