#!/bin/sh
# Steers in a crash whose fastest fits spin one to three turns further: glancing.sh [SEED...]
set -e
. "$(dirname "$0")/common.sh"

glancing="$scenes/glancing.json"

for seed in ${*:-1}; do
  echo "seed $seed"
  expect_yes "$glancing" 'A=120 to 150' 'A at 120 to 150' -n 1000 --seed "$seed"
  expect_yes "$glancing" 'B=140 to 150' 'B at 140 to 150' -n 1000 --seed "$seed"

  expect_exit 0 "$glancing" -n 1000 --seed "$seed" --home-in --csv fits.csv
  expect_range A 26 145
  expect_range B 0.01 145  # Steering stays just inside the search's end of 0.
  grep -q '^A version outside these ranges may still exist' report || fail "the caution is gone"
  expect_examples_replay "$glancing"
done
