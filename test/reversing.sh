#!/bin/sh
# Checks the warnings at 0 km/h, for a crash in which the Hatchback was backing out at 4 km/h.
set -e
. "$(dirname "$0")/common.sh"

# Takes the Hatchback's speeds, a number of tries, the whole report's checksum and the reason given.
expect_warning() {
  sed "s/Crossroads: .*hatchback/The Hatchback was backing out/; s/0 to 90/$1/
    s/13.6 +-/13.35 +-/; s/5.5 +-/-3.19 +-/; s/25 +-/346.7 +-/
    s/13 +-/13.43 +-/; s/12.2 +-/0.91 +-/; s/193 +-/357.1 +-/" "$crossroads" > backing.json
  "$PROGRAM" backing.json -n "$2" > report
  grep -qxF "WARNING: Hatchback fits near 0 km/h, where the search of its speed ends. $4" report ||
    fail "there's no warning for $1 km/h"
  [ "$(cksum < report | cut -d ' ' -f 1)" = "$3" ] || fail "the rest of the report for $1 is wrong"
}

expect_warning '0 to 20' 20000000 1110416596 "Reversing wasn't tried."
expect_warning '-30 to 0' 5000000 2575100170 "Speeds beyond that weren't tried."
