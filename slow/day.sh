#!/bin/sh
# Times an expert's runs for a day's cases: slow/day.sh PROGRAM
#
# Each report is beside the scenes, in slow/day. Each checksum covers the report, the CSV and the
# picture. Apart from the ranking of the measurements and the hints, those are the first release's,
# which followed every slide to its end.
set -e
here=$(dirname "$0")
. "$here/../test/common.sh"

program=$1
work=$(mktemp -d)
trap 'rm -r "$work"' EXIT

run() {
  scene=$1 expected=$2 name=$(basename "$1" .json)
  shift 2
  /usr/bin/time -q -f "%e s, %M KB: $name" \
    "$program" "$scene" "$@" --csv "$work/csv" --svg "$work/svg" > "$work/report" || [ $? = 1 ]
  diff -u "$here/day/$name.txt" "$work/report" || fail "the report for $name has changed"
  found=$(cat "$work/report" "$work/csv" "$work/svg" | cksum | cut -d ' ' -f 1)
  [ "$found" = "$expected" ] || fail "the CSV or the picture for $name has changed"
}

sed 's/"0.7 +- 0.08"/"0.1 +- 0.03"/' "$crossroads" > "$work/ice.json"
rolling < "$crossroads" > "$work/rolling.json"
rolling < "$work/ice.json" > "$work/rolling_on_ice.json"
rough > "$work/rough.json"

run "$here/day/side_impact.json" 517877965 -n 200000000
run "$here/day/rear_end.json" 2214162821 -n 200000000
run "$here/day/head_on.json" 452587607 -n 200000000
run "$here/day/left_turn.json" 414854075 -n 200000000
run "$work/rolling.json" 2385631280 -n 50000000
run "$work/ice.json" 3322972889 -n 50000000
run "$work/rolling_on_ice.json" 2325539500 -n 50000000
run "$work/rough.json" 3616589841
