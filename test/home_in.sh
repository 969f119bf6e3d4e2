#!/bin/sh
# Homes in on the example, the example surveyed closely and a head-on crash.
set -e
. "$(dirname "$0")/common.sh"

# Takes a car, its column of the CSV, and speeds that its range has to cover.
expect_range() {
  range=$(grep "^$1  " report | head -n 1 | awk '{ print $2, $4 }')
  awk -F, -v column="$2" -v slow="$3" -v fast="$4" -v low="${range% *}" -v high="${range#* }" '
    NR == 2 || NR > 2 && $column < least { least = $column + 0 }
    NR == 2 || NR > 2 && $column > most { most = $column + 0 }
    END {
      is_printed = low <= least && least <= low + 0.1001 && high - 0.1001 <= most && most <= high
      exit !(is_printed && least <= slow && fast <= most)
    }' fits.csv || fail "$1's range of $range is wrong, with seed $seed"
}

# Takes a scene, the Sedan's two speeds, and the other car's name and two speeds.
expect_cover() {
  "$PROGRAM" "$1" -n 1000000 --seed "$seed" --home-in --csv fits.csv > report
  expect_range Sedan 8 "$2" "$3"
  expect_range "$4" 17 "$5" "$6"

  expect_counts_add_up 1000000
  steered=$(count 'Steered versions accepted')
  [ $((steered + $(count 'Steered versions rejected'))) = "$(count 'Steered versions tried')" ] ||
    fail "the steered counts don't add up"
  [ "$(grep -c '^[0-9]' fits.csv)" = "$(count Accepted)" ] || fail "a usual fit isn't in the CSV"
  grep '^S' fits.csv | cut -d , -f 1 > names
  seq "$steered" | sed 's/^/S/' | diff - names || fail "the steered fits have the wrong names"

  for version in $(awk '/^(typical|slowest|fastest)/ { print $(NF - 4) }' report); do
    "$PROGRAM" "$1" --replay "$version" --from fits.csv > replay || fail "$version doesn't replay"
  done
}

surveyed > surveyed.json
for seed in 1 2 3 4 5; do
  expect_cover "$crossroads" 55 82 Hatchback 23.9 47.5
  expect_cover surveyed.json 56.8 78.6 Hatchback 25.8 45.5
  expect_cover "$head_on" 53.9 131.8 SUV 7.8 71.6
done
