#!/bin/sh
# Asks easy questions, which mustn't wait for a long search.
set -e
. "$(dirname "$0")/common.sh"

# Each takes a second or two of processor time, and a whole search on ice takes minutes.
ulimit -t 20

# Takes a scene, its title and any more options.
expect_yes() {
  scene=$1 title=$2
  shift 2
  "$PROGRAM" "$scene" --could 'Sedan=60 to 75' --csv fit.csv "$@" > report ||
    fail "$scene got no quick answer"
  printf '%s\n\nYES: a version fits with Sedan at 60 to 75 km/h.\n' "$title" | diff - report
  "$PROGRAM" "$scene" --replay S1 --from fit.csv > replay || fail "$scene's fit doesn't replay"

  if taskset -c 0 true 2> /dev/null; then
    taskset -c 0 "$PROGRAM" "$scene" --could 'Sedan=60 to 75' --csv one.csv "$@" > one
    cmp report one && cmp fit.csv one.csv || fail "one core differs for $scene"
  fi
}

sed 's/Crossroads: .*hatchback/Crossroads on ice/; s/0.7 +- 0.08/0.1 +- 0.02/
  s/13.6 +- 0.5/100 +- 1/; s/5.5 +- 0.5/27 +- 1/; s/25 +- 10/172 +- 15/
  s/13 +- 0.5/112 +- 1/; s/12.2 +- 0.5/99 +- 1/; s/193 +- 10/248 +- 15/' "$crossroads" |
  rolling '"0.01 to 0.02"' > ice.json
expect_yes ice.json 'Crossroads on ice'
expect_yes "$crossroads" 'Crossroads: a sedan hits the side of a hatchback'
expect_yes "$crossroads" 'Crossroads: a sedan hits the side of a hatchback' -n 1000000000000
