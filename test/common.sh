# Helpers for the scripts, which run the built program, $PROGRAM, in an empty folder.
project="$(dirname "$0")/.."
. "$project/test/scenes.sh"

fail() { echo "$1"; exit 1; }

# Prints the count on the line of the file `report` that starts with these words.
count() { grep "^$1" report | awk '{ gsub(",", "", $NF); print $NF }'; }

expect_counts_add_up() {
  reasons=$(count '  \(the cars\|misses\)' | awk '{ sum += $1 } END { print sum }')
  [ "$(count 'Versions tried')" = "$1" ] || fail "it didn't try $1 versions"
  [ $(($(count Accepted) + $(count Rejected))) = "$1" ] || fail "the counts don't add up"
  [ "$reasons" = "$(count Rejected)" ] || fail "the reasons don't add up"
}

# Runs one of the programs in slow/. It makes its own build, since a test's is many times slower and
# uses no vector instructions.
run_optimized() {
  work=$(mktemp -d)
  trap 'rm -r "$work"' EXIT
  (cd "$project" && stet build "slow/$1" -o "$work/program")
  shift
  "$work/program" "$@"
}
