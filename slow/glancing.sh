#!/bin/sh
# Runs test/glancing.sh with five seeds, which takes over a minute: slow/glancing.sh PROGRAM
set -e
PROGRAM=$(realpath "$1")
export PROGRAM
script=$(realpath "$(dirname "$0")/../test/glancing.sh")
work=$(mktemp -d)
trap 'rm -r "$work"' EXIT
cd "$work"
"$script" 1 2 3 4 5
