#!/bin/sh
# Checks the speeds before braking: whole reports, and then the ranges against the saved fits.
set -e
. "$(dirname "$0")/common.sh"

# Gives the car of that name skid marks, in the scene on standard input.
skid() { sed "s/\"name\": \"$1\",/& \"skid_m\": $2,/"; }

# Takes an exit code, the whole output's checksum and the arguments, and reads the expected table.
expect_report() {
  expected="$1 $2" code=0
  shift 2
  "$PROGRAM" "$@" > report || code=$?
  sed -n '/^Speed before braking/,/^$/ { /./p; }' report > table
  diff - table || fail "$* has the wrong speeds before braking"
  [ "$code $(cksum < report | cut -d ' ' -f 1)" = "$expected" ] || fail "$* has the wrong report"
}

skid Sedan '"14 +- 1"' < "$crossroads" > sedan.json
expect_report 0 566289762 sedan.json -n 10000000 <<'END'
Speed before braking, km/h  All that fit  Skid marks, m
Sedan                       76.5 to 91.9       13 to 15
END

towed '0 +- 1000' '0 to 360' | skid Sedan '"20 to 22.5"' | skid Hatchback '"6 +- 0.5"' > towed.json
expect_report 0 2663251652 towed.json -n 1000000 --seed 11 <<'END'
Speed before braking, km/h   All that fit  Skid marks, m
Sedan                       77.0 to 111.0     20 to 22.5
Hatchback                    39.0 to 96.4     5.5 to 6.5
END

skid Hatchback 0 < "$crossroads" > no_length.json
expect_report 0 128873943 no_length.json -n 1000000 <<'END'
Speed before braking, km/h  All that fit  Skid marks, m
Hatchback                   31.4 to 40.0              0
END

# Its slowest and fastest before braking aren't its slowest and fastest at impact.
skid Hatchback '"20 +- 1"' < "$crossroads" > hatchback.json
expect_report 0 1514661508 hatchback.json -n 10000000 <<'END'
Speed before braking, km/h  All that fit  Skid marks, m
Hatchback                   63.4 to 75.6       19 to 21
END

# The Coupe had skidded to a stop, on a road whose grip is known exactly.
sed 's/"0.7 +- 0.05"/0.7/; s/"0 to 60"/0/' "$scenes/van.json" | skid Coupe 8 > van.json
expect_report 0 3545178140 van.json -n 100000 <<'END'
Speed before braking, km/h  All that fit  Skid marks, m
Coupe                       37.7 to 37.8              8
END

surveyed | skid Sedan '"14 +- 1"' > surveyed.json
expect_report 1 3031405843 surveyed.json -n 100000 < /dev/null
expect_report 0 3914595065 sedan.json -n 1000000 --could 'Sedan=0 to 65' < /dev/null

skid Sedan '"2 +- 3"' < "$crossroads" > negative.json
sed 's/"0 to 90"/"-10 to 90"/' "$crossroads" | skid Hatchback 5 > reversing.json
expect_refusal skid_m negative.json -n 1000
expect_refusal skid_m reversing.json -n 1000

# Takes a car, and its shortest and longest marks. The range has to cover every fit, with no more
# than a tenth to spare.
expect_every_fit() {
  range=$(sed -n '/^Speed before braking/,/^$/p' report | awk -v car="$1" '$1 == car { print $2, $4 }')
  awk -F, -v column="$(speed_column "$1")" -v short="$2" -v long="$3" \
    -v low="${range% *}" -v high="${range#* }" '
    function before(marks) { return 3.6 * sqrt(($column / 3.6) ^ 2 + 2 * 9.81 * $2 * marks) }
    NR == 2 || NR > 2 && before(short) < least { least = before(short) }
    NR == 2 || NR > 2 && before(long) > most { most = before(long) }
    END { exit !(low <= least && least < low + 0.1 && high - 0.1 < most && most <= high) }
  ' fits.csv || fail "$1's range of $range isn't that of its fits"
}

# The Coupe's speed at impact is the same in every fit, so only the grip sets its ends.
sed 's/"grip": 0.7/"grip": "0.7 +- 0.1"/' van.json > any_grip.json
"$PROGRAM" any_grip.json -n 100000 --csv fits.csv > report
expect_every_fit Coupe 8 8

# The Hatchback's slowest and fastest at impact would give 56.2 to 65.9, and leave out ten fits.
skid Hatchback '"14 +- 1"' < sedan.json > both.json
for steering in '' --home-in; do
  "$PROGRAM" both.json -n 10000000 $steering --csv fits.csv --svg scene.svg > report
  expect_every_fit Sedan 13 15
  expect_every_fit Hatchback 13 15

  "$PROGRAM" "$crossroads" -n 10000000 $steering --csv bare.csv --svg bare.svg > bare
  sed '/^Speed before braking/,/^$/d' report | cmp bare - && cmp bare.csv fits.csv &&
    cmp bare.svg scene.svg || fail "the skid marks changed more than their table"
done
