#!/bin/sh
# Runs scenes in which everything fits, nothing fits, and the slides are as long as they can be.
set -e
. "$(dirname "$0")/common.sh"

anywhere='"rest": { "x_m": "0 +- 1000", "y_m": "0 +- 1000", "heading_deg": "0 +- 360" }'
sed "s/\"rest\": .*/$anywhere/" "$crossroads" > loose.json
"$PROGRAM" loose.json > report
expect_counts_add_up 100000
[ "$(count Accepted)" = 100000 ] || fail "the lanes lost a version that fits"

sed 's/"193 +- 10"/"13 +- 10"/; s/"5.5 +- 0.5"/"-5.5 +- 0.5"/' "$crossroads" > wrong.json
expect_exit 1 wrong.json -n 1000000
grep -q '^NOTHING FITS' report || fail "nothing should fit"
expect_counts_add_up 1000000

sed 's/"0.7 +- 0.08"/0.02/; s/"speed_kmh": .*/"speed_kmh": "-500 to 500",/' loose.json |
  rolling 0.005 > ice.json
"$PROGRAM" ice.json -n 20000 --svg ice.svg > report
expect_counts_add_up 20000
