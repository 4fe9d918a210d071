#!/bin/sh
# Runs the built program, $PROGRAM, with the Python that's built beside it.
set -eu

"$PROGRAM" "$(dirname "$0")/../examples/shop.json" > out
grep -q '^Any from 전설 .* 41.82% -> guaranteed .* 166.67 -> 69.09$' out
grep -q '^Notices that need correcting: 2 of 3$' out

"$PROGRAM" "$(dirname "$0")/../examples/banner.json" > out
grep -q '^Any from pickup .* 5.83% -> guaranteed .* 333.33 -> 7.62$' out

# A report that can't be printed has its own exit code.
code=0
"$PROGRAM" "$(dirname "$0")/../examples/shop.json" >&- 2> errors || code=$?
test "$code" = 3
grep -q '^prize-odds: the report is incomplete: ' errors
