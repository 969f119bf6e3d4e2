# Helpers for the scripts, which run the built program, $PROGRAM, in an empty folder.
project="$(dirname "$0")/.."
. "$project/test/scenes.sh"

fail() { echo "$1"; exit 1; }

# Takes an exit code and the program's arguments. Leaves what it prints in `report` and `error`.
expect_exit() {
  wanted_code=$1 code=0
  shift
  "$PROGRAM" "$@" > report 2> error || code=$?
  [ $code = "$wanted_code" ] || fail "$* exits with $code, not $wanted_code: $(cat error)"
}

# Takes the name of a file in test/reports, an exit code and the program's arguments.
expect_report() {
  expected="$project/test/reports/$1.txt"
  shift
  expect_exit "$@"
  diff -u "$expected" report || fail "the report isn't the one in $expected"
}

# Takes words that the reason has to contain, and the program's arguments.
expect_refusal() {
  reason=$1
  shift
  expect_exit 2 "$@"
  [ ! -s report ] && grep -qF "$reason" error || fail "$* should be refused for \"$reason\""
}

# Prints the count on the line of the file `report` that starts with these words.
count() { grep "^$1" report | awk '{ gsub(",", "", $NF); print $NF }'; }

expect_counts_add_up() {
  reasons=$(count '  \(the cars\|misses\)' | awk '{ sum += $1 } END { print sum }')
  [ "$(count 'Versions tried')" = "$1" ] || fail "it didn't try $1 versions"
  [ $(($(count Accepted) + $(count Rejected))) = "$1" ] || fail "the counts don't add up"
  [ "$reasons" = "$(count Rejected)" ] || fail "the reasons don't add up"
}

# Takes a scene, and the line that `report` should have under its title.
expect_answer() {
  title=$(sed -n 's/.*"title": "\(.*\)",/\1/p' "$1")
  printf '%s\n\n%s\n' "$title" "$2" | diff - report || fail "$1 has the wrong answer"
}

# Takes a scene, a question, the speeds as the answer gives them, and any more options.
expect_yes() {
  scene=$1 question=$2 answered=$3
  shift 3
  expect_exit 0 "$scene" --could "$question" --csv fit.csv "$@"
  expect_answer "$scene" "YES: a version fits with $answered km/h."
  "$PROGRAM" "$scene" --replay S1 --from fit.csv > replay || fail "the fit for $question doesn't replay"
}

# Prints the number of the column in fits.csv that has this car's speed.
speed_column() { head -n 1 fits.csv | tr , '\n' | grep -nxF "$1 speed km/h" | cut -d : -f 1; }

# Takes a car, and two speeds that its fits in fits.csv have to reach. Its range in `report` has to
# cover all of those fits, with no more than a tenth to spare.
expect_range() {
  range=$(grep "^$1  " report | head -n 1 | awk '{ print $2, $4 }')
  awk -F, -v column="$(speed_column "$1")" -v slow="$2" -v fast="$3" \
    -v low="${range% *}" -v high="${range#* }" '
    NR == 2 || NR > 2 && $column < least { least = $column + 0 }
    NR == 2 || NR > 2 && $column > most { most = $column + 0 }
    END {
      is_printed = low <= least && least <= low + 0.1001 && high - 0.1001 <= most && most <= high
      exit !(is_printed && least <= slow && fast <= most)
    }' fits.csv || fail "$1's range of $range isn't that of its fits, or doesn't cover $2 to $3"
}

# Takes the scene that `report` and fits.csv came from.
expect_examples_replay() {
  for version in $(awk '/^(typical|slowest|fastest)/ { print $(NF - 4) }' report); do
    "$PROGRAM" "$1" --replay "$version" --from fits.csv > replay || fail "$version doesn't replay"
  done
}

# Takes a scene and options. All that's printed and saved has to be the same as on every core.
expect_same_on_one_core() {
  taskset -c 0 true 2> /dev/null || return 0
  scene=$(realpath "$1")
  shift
  mkdir -p all_cores one_core
  (cd all_cores && "$PROGRAM" "$scene" "$@" > report)
  (cd one_core && taskset -c 0 "$PROGRAM" "$scene" "$@" > report)
  diff all_cores one_core || fail "one core differs for $scene $*"
}

# Runs one of the programs in slow/. It makes its own build, since a test's is many times slower and
# uses no vector instructions.
run_optimized() {
  work=$(mktemp -d)
  trap 'rm -r "$work"' EXIT
  (cd "$project" && stet build "slow/$1" -o "$work/program")
  shift
  "$work/program" "$@"
}
