#!/bin/sh
# Runs the built program, $PROGRAM, with the Python that's built beside it.
set -eu

cat > in.json <<'END'
{
  "tables": {"coin": [{"item": "heads", "weight": 1}, {"item": "tails", "weight": 3}]},
  "boxes": [{"id": "coin", "name": "Coin", "table": "coin", "draws": [2]}]
}
END
"$PROGRAM" in.json > out
grep -q 'heads 2500' out
