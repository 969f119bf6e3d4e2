#!/bin/sh
# Looks for a lost fit in drawn scenes: drawn_scenes.sh [FIRST COUNT]
#
# It makes its own build, since a test's is many times slower and uses no vector instructions.
set -e
work=$(mktemp -d)
trap 'rm -r "$work"' EXIT

cd "$(dirname "$0")/.."
stet build slow/drawn/compare.stet -o "$work/compare"
"$work/compare" "${1:-0}" "${2:-200}"
