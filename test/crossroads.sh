#!/bin/sh
# Runs the example at its full size.
set -e
. "$(dirname "$0")/common.sh"

"$PROGRAM" "$crossroads" --csv fits.csv --svg scene.svg > report
expect_counts_add_up 50000000
[ $(($(wc -l < fits.csv) - 1)) = "$(count Accepted)" ] || fail "the CSV doesn't have every fit"
grep -q 'limits the answer most: road grip' report || fail "the grip should limit the answer"

# The example's rests came from a simulated crash at 68 and 35 km/h.
expect_range Sedan 68 68
expect_range Hatchback 35 35

# Each column's bounds, copied by hand from the scene.
bounds='0.62 0.78  -0.3 0.3  -0.3 0.3  -10 10  0 0.3  0.4 1
  20 110  1480 1560  -3 3  0.01 0.15  2 2.2  -0.2 0.2  13.1 14.1  5 6  15 35
  0 90  1140 1220  87 93  0.01 0.15  -0.95 -0.65  0.6 0.8  12.5 13.5  11.7 12.7  183 203'
awk -F, -v bounds="$(echo $bounds)" 'BEGIN { split(bounds, b, " ") } NR > 1 {
  for (i = 1; i <= 24; i++) if ($(i + 1) < b[2 * i - 1] + 0 || $(i + 1) > b[2 * i] + 0) exit 1
}' fits.csv || fail "a fit is outside its bounds"

for version in $(awk -F, 'NR > 1 && NR <= 20 { print $1 }' fits.csv); do
  "$PROGRAM" "$crossroads" --replay "$version" > replay || fail "version $version doesn't replay"
done

expect_same_on_one_core "$crossroads" -n 2000001
