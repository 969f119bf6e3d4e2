#!/bin/sh
# Asks about speeds at which random versions seldom or never fit.
set -e
. "$(dirname "$0")/common.sh"

# Takes a scene, a question, the exit code and the answer.
expect_answer() {
  code=0
  "$PROGRAM" "$1" -n 1000000 --could "$2" --csv fit.csv > report || code=$?
  sed -n 's/.*"title": "\(.*\)",/\1/p' "$1" > expected
  printf '\n%s\n' "$4" >> expected
  diff expected report && [ $code = "$3" ] || fail "$2 has the wrong answer"
}

expect_yes() {
  expect_answer "$1" "$2" 0 "YES: a version fits with $3 km/h."
  "$PROGRAM" "$1" --replay S1 --from fit.csv > replay || fail "the fit for $2 doesn't replay"
}

expect_no() {
  expect_answer "$1" "$2" 1 "NOTHING FITS with $3 km/h, of the versions tried. A fit may still exist."
}

surveyed > surveyed.json
expect_yes "$crossroads" 'Sedan=0 to 57' 'Sedan at 20 to 57'
expect_yes surveyed.json 'Sedan=68' 'Sedan at 68'
expect_yes "$head_on" 'Sedan=148 +- 20' 'Sedan at 128 to 150'
expect_no "$crossroads" 'Sedan=0 to 50' 'Sedan at 20 to 50'

# These are within half a km/h of the slowest or fastest that's known.
expect_yes "$crossroads" 'Sedan=55' 'Sedan at 55'
expect_yes "$crossroads" 'Sedan=82' 'Sedan at 82'
expect_yes surveyed.json 'Sedan=57' 'Sedan at 57'
expect_yes surveyed.json 'Sedan=78.2 to 200' 'Sedan at 78.2 to 110'
expect_yes "$head_on" 'SUV=0 to 8' 'SUV at 0 to 8'

# The Sedan hardly touched a parked car. Steering keeps clear of the very ends of its speeds, so it
# never sees them collide, and only the whole search finds a fit.
sed 's/"20 to 110"/"-500 to 0.004"/; s/"0 to 90"/0/
  s/"rest": .*/"rest": { "x_m": "0 +- 5", "y_m": "0 +- 5", "heading_deg": "0 to 360" }/' \
  "$crossroads" > touch.json
expect_yes touch.json 'Sedan=-500 to 1' 'Sedan at -500 to 0.004'
if "$PROGRAM" touch.json -n 1000 --could 'Sedan=-500 to 1' > report; then
  fail "it shouldn't find that fit without the whole search"
fi

code=0
"$PROGRAM" "$crossroads" --could 'Sedan=120 to 130' > report 2> error || code=$?
[ $code = 2 ] && [ ! -s report ] && grep -q overlap error || fail "there should be no overlap"
