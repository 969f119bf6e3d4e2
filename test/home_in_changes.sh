#!/bin/sh
# Checks what homing in mustn't change, and that the number of cores changes nothing.
set -e
. "$(dirname "$0")/common.sh"

"$PROGRAM" "$crossroads" -n 20000000 --csv usual.csv > usual
"$PROGRAM" "$crossroads" -n 20000000 --home-in --csv homed.csv --svg homed.svg > homed
grep -v '^S' homed.csv | diff usual.csv - || fail "the usual fits have changed"

unsteered() { sed -n '/limits the answer most: /,/^$/p; /^Versions tried/,/^$/p' "$1"; }
unsteered usual > expected
grep -q narrows expected || fail "there's no ranking to compare"
unsteered homed | diff expected - || fail "the ranking or the counts have changed"

if taskset -c 0 true 2> /dev/null; then
  taskset -c 0 "$PROGRAM" "$crossroads" -n 20000000 --home-in --csv one.csv --svg one.svg > one
  cmp homed one && cmp homed.csv one.csv && cmp homed.svg one.svg || fail "one core differs"
fi

sed 's/"20 to 110"/"20 to 40"/' "$crossroads" > slow.json
code=0
"$PROGRAM" slow.json -n 1000 --home-in > report || code=$?
[ $code = 1 ] && grep -q '^NOTHING FITS' report || fail "nothing should fit"
