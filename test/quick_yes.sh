#!/bin/sh
# Asks easy questions, which mustn't wait for a long search.
set -e
. "$(dirname "$0")/common.sh"

# Each takes a second or two of processor time, and a whole search on ice takes minutes.
ulimit -t 20

# Takes a scene and any more options.
ask_easy_question() {
  asked_of=$1
  shift
  expect_yes "$asked_of" 'Sedan=60 to 75' 'Sedan at 60 to 75' "$@"
  expect_same_on_one_core "$asked_of" --could 'Sedan=60 to 75' --csv fit.csv "$@"
}

sed 's/Crossroads: .*hatchback/Crossroads on ice/; s/0.7 +- 0.08/0.1 +- 0.02/
  s/13.6 +- 0.5/100 +- 1/; s/5.5 +- 0.5/27 +- 1/; s/25 +- 10/172 +- 15/
  s/13 +- 0.5/112 +- 1/; s/12.2 +- 0.5/99 +- 1/; s/193 +- 10/248 +- 15/' "$crossroads" |
  rolling '"0.01 to 0.02"' > ice.json
ask_easy_question ice.json
ask_easy_question "$crossroads"
ask_easy_question "$crossroads" -n 1000000000000
