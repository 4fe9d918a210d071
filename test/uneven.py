#!/usr/bin/env python3
"""Runs the built program, $PROGRAM, on a protected table of 14 large, different weights.

The figures are checked in floats, by following every set of owned items.
"""

import json
import os
import subprocess
from collections import Counter
from pathlib import Path

WEIGHTS = [1000 + pow(7, at + 20, 99_001) for at in range(14)]
DRAWS = [1, 10, 100]

tables = {
    "all": [{"table": "rare", "weight": 1}, {"item": "gold", "weight": 19}],
    "rare": [{"item": f"rare{at}", "weight": weight} for at, weight in enumerate(WEIGHTS)],
}
box = {
    "id": "uneven",
    "name": "Uneven",
    "table": "all",
    "draws": DRAWS,
    "pity": {"table": "rare", "guaranteed_at": 90},
    "no_duplicates": ["rare"],
}
Path("in.json").write_text(json.dumps({"places": 6, "tables": tables, "boxes": [box]}))
subprocess.run([os.environ["PROGRAM"], "in.json", "--out", "out"], check=True, stdout=subprocess.DEVNULL)

# owns[hits][item] is the chance of owning the item after that many hits.
owns, sets = [[0] * len(WEIGHTS)], {frozenset(): 1}
for _ in WEIGHTS:
    larger = Counter()
    for owned, chance in sets.items():
        missing = {at: weight for at, weight in enumerate(WEIGHTS) if at not in owned}
        for at, weight in missing.items():
            larger[owned | {at}] += chance * weight / sum(missing.values())
    sets = larger
    owns.append([sum(chance for owned, chance in sets.items() if at in owned) for at in range(len(WEIGHTS))])


def within(item, draws):
    states = {(0, 0): 1}
    for _ in range(draws):
        after = Counter()
        for (hits, misses), chance in states.items():
            hit = 1 if misses == 89 else 0.05
            after[min(hits + 1, len(WEIGHTS)), 0] += chance * hit
            if hit < 1:
                after[hits, misses + 1] += chance * (1 - hit)
        states = after
    return sum(chance * owns[hits][item] for (hits, _), chance in states.items())


section = Path("out/uneven.txt").read_text().split("\n\n")[4]
rows = [line.split() for line in section.splitlines() if line.startswith("rare")]
assert len(rows) == len(WEIGHTS)
for item, row in enumerate(rows):
    for draws, cell in zip(DRAWS, row[1:]):
        # A displayed figure is within half a digit, and the rest allows for the floats.
        assert abs(float(cell.rstrip("%")) - 100 * within(item, draws)) < 0.51e-6, (row, draws)
