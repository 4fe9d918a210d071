#!/bin/sh
# Runs the built program, $PROGRAM, with the Python that's built beside it.
set -eu

"$PROGRAM" "$(dirname "$0")/../examples/shop.json" > out
grep -q '^Any from 전설 .* 41.82% -> guaranteed .* 166.67 -> 69.09$' out
grep -q '^Notices that need correcting: 2 of 3$' out
