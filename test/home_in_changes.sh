#!/bin/sh
# Checks what homing in mustn't change, and that the number of cores changes nothing.
set -e
. "$(dirname "$0")/common.sh"

"$PROGRAM" "$crossroads" -n 20000000 --csv usual.csv > usual
"$PROGRAM" "$crossroads" -n 20000000 --home-in --csv homed.csv > homed
grep -v '^S' homed.csv | diff usual.csv - || fail "the usual fits have changed"

unsteered() { sed -n '/limits the answer most: /,/^$/p; /^Versions tried/,/^$/p' "$1"; }
unsteered usual > expected
grep -q narrows expected || fail "there's no ranking to compare"
unsteered homed | diff expected - || fail "the ranking or the counts have changed"

expect_same_on_one_core "$crossroads" -n 20000000 --home-in --csv fits.csv --svg scene.svg

sed 's/"20 to 110"/"20 to 40"/' "$crossroads" > slow.json
expect_exit 1 slow.json -n 1000 --home-in
grep -q '^NOTHING FITS' report || fail "nothing should fit"
