# The scenes that several scripts use.
scenes="$project/test/scenes"
crossroads="$project/examples/crossroads.json"
head_on="$project/slow/day/head_on.json"

# Prints the example with other uncertainties for its rests. Takes the meters for both places, and
# the degrees for the Sedan's heading and for the Hatchback's.
rests_known_to() {
  sed "/\"rest\"/ { s/+- 0.5/+- $1/g; s/25 +- 10/25 +- $2/; s/193 +- 10/193 +- $3/; }" "$crossroads"
}

surveyed() { rests_known_to 0.05 2 2; }
rough() { rests_known_to 2 30 30; }

# Prints the example as if the Hatchback was towed before anyone marked its place. Takes the bounds
# for its x and y, and for its heading.
towed() { sed "/\"13 +- 0.5\"/ { s/\"[0-9.]* +- 0.5\"/\"$1\"/g; s/193 +- 10/$2/; }" "$crossroads"; }

# Frees all the wheels of the scene on standard input. It may take their rolling drag, as JSON.
rolling() { sed "s/\"locked_wheels\": .*/\"locked_wheels\": [],${1:+ \"rolling_drag\": $1,}/"; }
