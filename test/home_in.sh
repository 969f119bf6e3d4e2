#!/bin/sh
# Homes in on the example, the example surveyed closely and a head-on crash.
set -e
. "$(dirname "$0")/common.sh"

# Takes a scene, the Sedan's two speeds, and the other car's name and two speeds.
expect_cover() {
  echo "$1, seed $seed"
  expect_exit 0 "$1" -n 1000000 --seed "$seed" --home-in --csv fits.csv
  expect_range Sedan "$2" "$3"
  expect_range "$4" "$5" "$6"

  expect_counts_add_up 1000000
  steered=$(count 'Steered versions accepted')
  [ $((steered + $(count 'Steered versions rejected'))) = "$(count 'Steered versions tried')" ] ||
    fail "the steered counts don't add up"
  [ "$(grep -c '^[0-9]' fits.csv)" = "$(count Accepted)" ] || fail "a usual fit isn't in the CSV"
  grep '^S' fits.csv | cut -d , -f 1 > names
  seq "$steered" | sed 's/^/S/' | diff - names || fail "the steered fits have the wrong names"

  expect_examples_replay "$1"
}

surveyed > surveyed.json
for seed in 1 2 3 4 5; do
  expect_cover "$crossroads" 55 82 Hatchback 23.9 47.5
  expect_cover surveyed.json 56.8 78.6 Hatchback 25.8 45.5
  expect_cover "$head_on" 53.9 131.8 SUV 7.8 71.6
done
