#!/bin/sh
# Checks which measurements limit the answer, above all in scenes where something wasn't measured.
set -e
. "$(dirname "$0")/common.sh"

# Takes a scene, a number of tries and the whole report's checksum, and reads the expected ranking.
expect_report() {
  "$PROGRAM" "$1" -n "$2" > report
  sed -n '/limits the answer most/,/^$/ { /./p; }' report > ranking
  diff - ranking || fail "$1 has the wrong ranking"
  [ "$(cksum < report | cut -d ' ' -f 1)" = "$3" ] || fail "the rest of $1's report has changed"
}

# The hatchback was towed before anyone marked its place. The same versions fit both of these.
towed '0 +- 1000' '0 to 360' > towed.json
expect_report towed.json 1000000 1963315858 <<'END'
The measurement that limits the answer most: Hatchback rest y
If it were known closely, it narrows  Sedan  Hatchback
Hatchback rest y                        12%        61%
impact friction                          2%        10%
impact direction                         1%         8%
Hatchback rest x                        36%         0%
Sedan heading                            0%         5%
END

towed '0 +- 100' '0 +- 720' > towed_nearby.json
expect_report towed_nearby.json 1000000 969954998 <<'END'
The measurement that limits the answer most: Hatchback rest y
If it were known closely, it narrows  Sedan  Hatchback
Hatchback rest y                        12%        61%
impact friction                          2%        10%
impact direction                         1%         8%
Hatchback rest x                        36%         0%
Sedan heading                            0%         5%
END

rests_known_to 1.5 20 30 > paced_out.json
expect_report paced_out.json 1000000 1085907042 <<'END'
The measurement that limits the answer most: Hatchback rest y
If it were known closely, it narrows  Sedan  Hatchback
Hatchback rest y                         0%        30%
road grip                               25%         3%
Sedan rest y                             0%        21%
impact bounce                            3%        15%
Sedan rest heading                       2%        14%
END

sed 's/"x_m": "0 +- 0.3"/"x_m": "0 +- 100"/' paced_out.json > no_impact_x.json
expect_report no_impact_x.json 5000000 76917287 <<'END'
The measurement that limits the answer most: impact x
If it were known closely, it narrows  Sedan  Hatchback
impact x                                54%        21%
Sedan rest heading                      30%        30%
Sedan rest y                             4%        21%
Hatchback contact forward                8%         1%
impact bounce                            3%         9%
END

# Both cars end up facing either side of east, so their headings are at both ends of "0 to 360".
expect_report "$scenes/van.json" 100000 1241480547 <<'END'
The measurement that limits the answer most: Coupe rest heading
If it were known closely, it narrows  Van  Coupe
Coupe rest heading                    13%    15%
Van rest heading                      14%    15%
Coupe rest y                           8%     9%
impact bounce                         10%     8%
Van rest x                             1%     9%
END

# Here each rest's y and heading are 0 in every fit, though their bounds are wide.
sed 's/"0 +- 0.6"/0/; s/0 to 360/0 +- 10/' "$scenes/van.json" > square.json
expect_report square.json 100000 768082241 <<'END'
The measurement that limits the answer most: impact bounce
If it were known closely, it narrows  Van  Coupe
impact bounce                         19%    15%
Van rest x                             1%     7%
Coupe rest x                           7%     3%
road grip                              1%     0%
END

# Rounding moves these rests sideways by under a micrometer, and further at higher speeds.
expect_report "$scenes/straight.json" 200000 3530286990 <<'END'
The measurement that limits the answer most: impact bounce
If it were known closely, it narrows  Sedan  Van
impact bounce                           57%  55%
END

sed 's/"20 to 110"/68/; s/"0 to 90"/35/' paced_out.json > known_speeds.json
expect_report known_speeds.json 20000 1920765231 <<'END'
No one measurement clearly limits the answer most.
END

expect_report "$crossroads" 1000000 2046494195 <<'END'
It takes 100 fits to say which measurement limits the answer most.
END
