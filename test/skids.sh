#!/bin/sh
# Checks the speeds before braking: whole reports, and then the ranges against the saved fits.
set -e
. "$(dirname "$0")/common.sh"

# Gives the car of that name skid marks, in the scene on standard input.
skid() { sed "s/\"name\": \"$1\",/& \"skid_m\": $2,/"; }

skid Sedan '"14 +- 1"' < "$crossroads" > sedan.json
expect_report skids_sedan 0 sedan.json -n 10000000

towed '0 +- 1000' '0 to 360' | skid Sedan '"20 to 22.5"' | skid Hatchback '"6 +- 0.5"' > towed.json
expect_report skids_towed 0 towed.json -n 1000000 --seed 11

skid Hatchback 0 < "$crossroads" > no_length.json
expect_report skids_no_length 0 no_length.json -n 1000000

# Its slowest and fastest before braking aren't its slowest and fastest at impact.
skid Hatchback '"20 +- 1"' < "$crossroads" > hatchback.json
expect_report skids_hatchback 0 hatchback.json -n 10000000

# The Coupe had skidded to a stop, on a road whose grip is known exactly.
sed 's/"0.7 +- 0.05"/0.7/; s/"0 to 60"/0/' "$scenes/van.json" | skid Coupe 8 > van.json
expect_report skids_van 0 van.json -n 100000

# There's no table when nothing fits, or in the answer to a question.
surveyed | skid Sedan '"14 +- 1"' > surveyed.json
expect_report skids_surveyed 1 surveyed.json -n 100000
expect_report skids_could 0 sedan.json -n 1000000 --could 'Sedan=0 to 65'

skid Sedan '"2 +- 3"' < "$crossroads" > negative.json
sed 's/"0 to 90"/"-10 to 90"/' "$crossroads" | skid Hatchback 5 > reversing.json
expect_refusal skid_m negative.json -n 1000
expect_refusal skid_m reversing.json -n 1000

# Takes a car, and its shortest and longest marks. The range has to cover every fit, with no more
# than a tenth to spare.
expect_every_fit() {
  range=$(sed -n '/^Speed before braking/,/^$/p' report | awk -v car="$1" '$1 == car { print $2, $4 }')
  awk -F, -v column="$(speed_column "$1")" -v short="$2" -v long="$3" \
    -v low="${range% *}" -v high="${range#* }" '
    function before(marks) { return 3.6 * sqrt(($column / 3.6) ^ 2 + 2 * 9.81 * $2 * marks) }
    NR == 2 || NR > 2 && before(short) < least { least = before(short) }
    NR == 2 || NR > 2 && before(long) > most { most = before(long) }
    END { exit !(low <= least && least < low + 0.1 && high - 0.1 < most && most <= high) }
  ' fits.csv || fail "$1's range of $range isn't that of its fits"
}

# The Coupe's speed at impact is the same in every fit, so only the grip sets its ends.
sed 's/"grip": 0.7/"grip": "0.7 +- 0.1"/' van.json > any_grip.json
"$PROGRAM" any_grip.json -n 100000 --csv fits.csv > report
expect_every_fit Coupe 8 8

# The Hatchback's slowest and fastest at impact would give 56.2 to 65.9, and leave out ten fits.
skid Hatchback '"14 +- 1"' < sedan.json > both.json
for steering in '' --home-in; do
  "$PROGRAM" both.json -n 10000000 $steering --csv fits.csv --svg scene.svg > report
  expect_every_fit Sedan 13 15
  expect_every_fit Hatchback 13 15

  "$PROGRAM" "$crossroads" -n 10000000 $steering --csv bare.csv --svg bare.svg > bare
  sed '/^Speed before braking/,/^$/d' report | cmp bare - && cmp bare.csv fits.csv &&
    cmp bare.svg scene.svg || fail "the skid marks changed more than their table"
done
