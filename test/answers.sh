#!/bin/sh
# Checks each kind of answer, word for word.
set -e
. "$(dirname "$0")/common.sh"

expect_report replay_fits 0 "$crossroads" --replay 30707022
expect_report replay_rejected 1 "$crossroads" --seed 2 --replay 30707022

taxi="$scenes/taxi.json"
expect_report taxi 0 "$taxi"
expect_report taxi_homed_in 0 "$taxi" -n 50 --home-in

sed 's/"40 to 60"/"70 to 90"/' "$taxi" > too_fast.json
expect_report taxi_too_fast 1 too_fast.json -n 1000 --home-in

sed 's/"speed_kmh": 0/"speed_kmh": "65 to 70"/' "$taxi" > van_is_faster.json
expect_report taxi_no_impact 1 van_is_faster.json -n 1000

expect_refusal negative "$crossroads" --could 'Sedan=70 +- -1'

# The answer is printed even if its version can't be saved.
expect_exit 3 "$crossroads" --could Sedan=68 --csv missing/fit.csv
expect_answer "$crossroads" 'YES: a version fits with Sedan at 68 km/h.'
grep -q missing error || fail "the message should name the file"
