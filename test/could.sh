#!/bin/sh
# Asks about speeds at which random versions seldom or never fit.
set -e
. "$(dirname "$0")/common.sh"

surveyed > surveyed.json
expect_yes "$crossroads" 'Sedan=0 to 57' 'Sedan at 20 to 57' -n 1000000
expect_yes surveyed.json 'Sedan=68' 'Sedan at 68' -n 1000000
expect_yes "$head_on" 'Sedan=148 +- 20' 'Sedan at 128 to 150' -n 1000000

expect_exit 1 "$crossroads" --could 'Sedan=0 to 50' --csv fit.csv -n 1000000
expect_answer "$crossroads" \
  'NOTHING FITS with Sedan at 20 to 50 km/h, of the versions tried. A fit may still exist.'

# These are within half a km/h of the slowest or fastest that's known.
expect_yes "$crossroads" 'Sedan=55' 'Sedan at 55' -n 1000000
expect_yes "$crossroads" 'Sedan=82' 'Sedan at 82' -n 1000000
expect_yes surveyed.json 'Sedan=57' 'Sedan at 57' -n 1000000
expect_yes surveyed.json 'Sedan=78.2 to 200' 'Sedan at 78.2 to 110' -n 1000000
expect_yes "$head_on" 'SUV=0 to 8' 'SUV at 0 to 8' -n 1000000

# The Sedan hardly touched a parked car. Steering keeps clear of the very ends of its speeds, so it
# never sees them collide, and only the whole search finds a fit.
sed 's/"20 to 110"/"-500 to 0.004"/; s/"0 to 90"/0/
  s/"rest": .*/"rest": { "x_m": "0 +- 5", "y_m": "0 +- 5", "heading_deg": "0 to 360" }/' \
  "$crossroads" > touch.json
expect_yes touch.json 'Sedan=-500 to 1' 'Sedan at -500 to 0.004' -n 1000000
expect_exit 1 touch.json --could 'Sedan=-500 to 1' -n 1000

expect_refusal overlap "$crossroads" --could 'Sedan=120 to 130'
