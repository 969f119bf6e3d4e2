#!/bin/sh
# Looks for known crashes in which a car spins right round: drawn_spins.sh [FIRST COUNT]
set -e
. "$(dirname "$0")/common.sh"

run_optimized drawn/spins.stet "${1:-0}" "${2:-20}"
