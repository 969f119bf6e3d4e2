#!/bin/sh
# Checks which measurements limit the answer, above all in scenes where something wasn't measured.
set -e
. "$(dirname "$0")/common.sh"

# The hatchback was towed before anyone marked its place. The same versions fit both of these, so
# they have the same ranking.
towed '0 +- 1000' '0 to 360' > towed.json
expect_report ranking_towed 0 towed.json -n 1000000
towed '0 +- 100' '0 +- 720' > towed_nearby.json
expect_report ranking_towed_nearby 0 towed_nearby.json -n 1000000

# The rests were only paced out. The Hatchback's rest y then comes before the grip.
rests_known_to 1.5 20 30 > paced_out.json
expect_report ranking_paced_out 0 paced_out.json -n 1000000

# Nobody measured the impact's x, so that comes first.
sed 's/"x_m": "0 +- 0.3"/"x_m": "0 +- 100"/' paced_out.json > no_impact_x.json
expect_report ranking_no_impact_x 0 no_impact_x.json -n 5000000

# Both cars end up facing either side of east, so their headings are at both ends of "0 to 360".
expect_report ranking_van 0 "$scenes/van.json" -n 100000

# Here each rest's y and heading are 0 in every fit, though their bounds are wide.
sed 's/"0 +- 0.6"/0/; s/0 to 360/0 +- 10/' "$scenes/van.json" > square.json
expect_report ranking_square 0 square.json -n 100000

# Rounding moves these rests sideways by under a micrometer, and further at higher speeds.
expect_report ranking_straight 0 "$scenes/straight.json" -n 200000

# With both speeds known, no measurement limits them.
sed 's/"20 to 110"/68/; s/"0 to 90"/35/' paced_out.json > known_speeds.json
expect_report ranking_known_speeds 0 known_speeds.json -n 20000

# Under 100 versions fit, so nothing is ranked.
expect_report ranking_few_fits 0 "$crossroads" -n 1000000
