# Helpers for the scripts, which run the built program, $PROGRAM, in an empty folder.
crossroads="$(dirname "$0")/../examples/crossroads.json"
head_on="$(dirname "$0")/../slow/day/head_on.json"

# Prints the example with its rests surveyed to 5 cm and 2°.
surveyed() { sed '/"rest"/ { s/+- 0.5/+- 0.05/g; s/+- 10/+- 2/; }' "$crossroads"; }

fail() { echo "$1"; exit 1; }

# Prints the count on the line of the file `report` that starts with these words.
count() { grep "^$1" report | awk '{ gsub(",", "", $NF); print $NF }'; }

expect_counts_add_up() {
  reasons=$(count '  \(the cars\|misses\)' | awk '{ sum += $1 } END { print sum }')
  [ "$(count 'Versions tried')" = "$1" ] || fail "it didn't try $1 versions"
  [ $(($(count Accepted) + $(count Rejected))) = "$1" ] || fail "the counts don't add up"
  [ "$reasons" = "$(count Rejected)" ] || fail "the reasons don't add up"
}

# Runs one of the programs in slow/. It makes its own build, since a test's is many times slower and
# uses no vector instructions.
run_optimized() {
  work=$(mktemp -d)
  trap 'rm -r "$work"' EXIT
  (cd "$(dirname "$0")/.." && stet build "slow/$1" -o "$work/program")
  shift
  "$work/program" "$@"
}
