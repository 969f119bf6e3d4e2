#!/bin/sh
# Checks the warnings at 0 km/h, for a crash in which the Hatchback was backing out at 4 km/h.
set -e
. "$(dirname "$0")/common.sh"

# Prints that crash. Takes the Hatchback's speeds.
backing_out() {
  sed "s/Crossroads: .*hatchback/The Hatchback was backing out/; s/0 to 90/$1/
    s/13.6 +-/13.35 +-/; s/5.5 +-/-3.19 +-/; s/25 +-/346.7 +-/
    s/13 +-/13.43 +-/; s/12.2 +-/0.91 +-/; s/193 +-/357.1 +-/" "$crossroads"
}

# The warning ends "Reversing wasn't tried."
backing_out '0 to 20' > forward.json
expect_report reversing_untried 0 forward.json -n 20000000

# It ends "Speeds beyond that weren't tried."
backing_out '-30 to 0' > backward.json
expect_report reversing_only 0 backward.json -n 5000000
