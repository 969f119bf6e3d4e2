#!/bin/sh
# Steers in drawn scenes, and replays every saved row: drawn_steering.sh [FIRST COUNT]
set -e
. "$(dirname "$0")/common.sh"

run_optimized drawn/steer.stet "${1:-0}" "${2:-60}"
