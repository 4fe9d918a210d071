#!/usr/bin/env python3
"""Runs the built program, $PROGRAM, on a protected table of 14 large, different weights.

The figures are checked in floats, by following every set of owned items.
"""

from collections import Counter

from harness import box, items, percent, report_of, within_rows

WEIGHTS = [1000 + pow(7, at + 20, 99_001) for at in range(14)]
DRAWS = [1, 10, 100]

tables = {
    "all": [{"table": "rare", "weight": 1}, {"item": "gold", "weight": 19}],
    "rare": items("rare", WEIGHTS),
}
report_of(tables, [box(draws=DRAWS, pity={"table": "rare", "guaranteed_at": 90}, no_duplicates=["rare"])], places=6)

# owns[hits][item] is the chance of owning the item after that many hits.
owns, sets = [[0] * len(WEIGHTS)], {frozenset(): 1}
for _ in WEIGHTS:
    larger = Counter()
    for owned, chance in sets.items():
        missing = {at: weight for at, weight in enumerate(WEIGHTS) if at not in owned}
        for at, weight in missing.items():
            larger[owned | {at}] += chance * weight / sum(missing.values())
    sets = larger
    owns.append([sum(chance for owned, chance in sets.items() if at in owned) for at in range(len(WEIGHTS))])


def within(item, draws):
    states = {(0, 0): 1}
    for _ in range(draws):
        after = Counter()
        for (hits, misses), chance in states.items():
            hit = 1 if misses == 89 else 0.05
            after[min(hits + 1, len(WEIGHTS)), 0] += chance * hit
            if hit < 1:
                after[hits, misses + 1] += chance * (1 - hit)
        states = after
    return sum(chance * owns[hits][item] for (hits, _), chance in states.items())


rows = [cells for name, cells in within_rows().items() if name.startswith("rare")]
assert len(rows) == len(WEIGHTS)
for item, row in enumerate(rows):
    for draws, cell in zip(DRAWS, row):
        # A displayed figure is within half a digit, and the rest allows for the floats.
        assert abs(percent(cell) - 100 * within(item, draws)) < 0.51e-6, (item, row, draws)
