#!/bin/sh
# Looks for a lost fit in drawn scenes: drawn_scenes.sh [FIRST COUNT]
set -e
. "$(dirname "$0")/common.sh"

run_optimized drawn/compare.stet "${1:-0}" "${2:-200}"
