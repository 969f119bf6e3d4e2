#!/bin/sh
# Steers in a crash whose fastest fits spin one to three turns further: glancing.sh [SEED...]
set -e
. "$(dirname "$0")/common.sh"

scene="$scenes/glancing.json"

expect_yes() {
  "$PROGRAM" "$scene" -n 1000 --seed "$seed" --could "$1=$2" --csv fit.csv > report || true
  printf 'A glancing crash\n\nYES: a version fits with %s at %s km/h.\n' "$1" "$2" | diff - report ||
    fail "$1=$2 has the wrong answer, with seed $seed"
  "$PROGRAM" "$scene" --replay S1 --from fit.csv > replay || fail "the fit for $1=$2 doesn't replay"
}

# Takes a car, and speeds that its range has to cover.
expect_range() {
  grep "^$1  " report | awk -v slow="$2" -v fast="$3" '{ exit !($2 <= slow && fast <= $4) }' ||
    fail "$1's range falls short, with seed $seed"
}

for seed in ${*:-1}; do
  expect_yes A '120 to 150'
  expect_yes B '140 to 150'

  "$PROGRAM" "$scene" -n 1000 --seed "$seed" --home-in --csv fits.csv > report
  expect_range A 26 145
  expect_range B 0 145
  grep -q '^A version outside these ranges may still exist' report || fail "the caution is gone"
  for version in $(awk '/^(typical|slowest|fastest)/ { print $(NF - 4) }' report); do
    "$PROGRAM" "$scene" --replay "$version" --from fits.csv > replay || fail "$version doesn't replay"
  done
done
