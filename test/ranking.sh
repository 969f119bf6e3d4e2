#!/bin/sh
# Checks which measurement limits the answer, in scenes where something wasn't measured.
set -e
. "$(dirname "$0")/common.sh"

expect_limit() {
  "$PROGRAM" "$1" -n "$2" > report
  named=$(grep '^The measurement that limits' report)
  [ "${named#*: }" = "$3" ] || fail "$1 names ${named#*: }, and not $3"
}

# The hatchback was towed before anyone marked its place.
towed() { sed "/\"13 +- 0.5\"/ { s/\"[0-9.]* +- 0.5\"/\"$1\"/g; s/193 +- 10/$2/; }" "$crossroads"; }
towed '0 +- 100' '0 +- 720' > towed_nearby.json
towed '0 +- 1000' '0 to 360' > towed.json
expect_limit towed_nearby.json 1000000 'Hatchback rest y'
expect_limit towed.json 1000000 'Hatchback rest y'

sed 's/+- 0.5"/+- 1.5"/g; s/25 +- 10/25 +- 20/; s/193 +- 10/193 +- 30/' "$crossroads" > rough.json
sed 's/"x_m": "0 +- 0.3"/"x_m": "0 +- 100"/' rough.json > no_impact_x.json
expect_limit no_impact_x.json 5000000 'impact x'
