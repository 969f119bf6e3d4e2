#!/bin/sh
# Checks what the glance's proof takes for granted about its sines and cosines, on every angle.
set -e
. "$(dirname "$0")/common.sh"

run_optimized sines.stet
