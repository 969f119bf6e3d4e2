#!/bin/sh
# Checks the counts of searches that are large enough to use the tightest bounds. The numbers come
# from the first release, which followed every slide to its end.
set -e
. "$(dirname "$0")/common.sh"

expect_counts() {
  "$PROGRAM" "$1" -n 5000000 > report || [ $? = 1 ]
  found=$(echo $(count '\(Accepted\|  the cars\|  misses\)'))
  [ "$found" = "$2" ] || fail "$1 has the counts $found"
}

rough > rough.json
expect_counts rough.json '10398 0 4937586 25415 136 230 10554 5193 10488'

rough | rolling > rolling.json
expect_counts rolling.json '155 0 4997455 1605 386 11 105 75 208'
