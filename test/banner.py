#!/usr/bin/env python3
"""Runs the built program, $PROGRAM, on a banner of 100 items with a featured wait of 180.

That takes a few seconds. Most of the items are in one protected table on both sides of the pity
table, which is the slowest shape. Their figures are checked in floats, draw by draw.
"""

from collections import Counter

from harness import box, items, notice, percent, report_of, within_rows

DRAWS = [1, 109, 110, 360]
STANDARD = 96

tables = {
    "all": [{"table": "legend", "weight": 6}, {"table": "standard", "weight": 251}, {"item": "gold", "weight": 743}],
    "legend": [{"table": "pickup", "weight": 1}, {"table": "standard", "weight": 1}],
    "pickup": items("pickup", [1, 2, 5]),
    "standard": items("standard", [1, 2, 5] * (STANDARD // 3)),
}
featured = {"table": "pickup", "guaranteed_at": 2}
pity = {"table": "legend", "rise": {"after": 73, "percent": 6}, "guaranteed_at": 90, "featured": featured}
banner = box(draws=DRAWS, pity=pity, no_duplicates=["pickup", "standard"], start={"misses": 70})
report_of(tables, [banner], places=6, seconds=60)

assert "- A prize from [pickup] is guaranteed within 180 draws.\n" in notice()
within = within_rows()
assert len(within) == 102

# The start leaves 110 draws of the wait.
assert within["Any from [pickup]"][:4] == ["0.300000%", ">99.999999%", "guaranteed", "guaranteed"]

# owns[draws] is how many of the standard items a player is expected to own by then.
owns, states = [], {(0, 0, 70): 1}
while len(owns) <= 800:
    owns.append(STANDARD - sum(chance * (STANDARD - owned) for (owned, _, _), chance in states.items()))
    after = Counter()
    for (owned, losses, misses), chance in states.items():
        if owned == STANDARD or chance < 1e-18:
            continue
        hit = min(0.006 + 0.06 * max(misses - 72, 0), 1)
        loss = 0 if losses else hit / 2
        after[owned, 0, 0] += chance * (hit - loss)
        after[owned + 1, 1, 0] += chance * loss
        after[owned + 1, losses, misses + 1] += chance * (1 - hit) * 251 / 994
        after[owned, losses, misses + 1] += chance * (1 - hit) * 743 / 994
    states = after

# Added up over the items, the chances make that count, and the expected draws count each item once
# for every draw that it's missing before.
sums = [100 * owns[draws] for draws in DRAWS] + [sum(STANDARD - owned for owned in owns)]
for at, expected in enumerate(sums):
    found = sum(percent(within[f"standard{item}"][at]) for item in range(STANDARD))
    assert abs(found - expected) < STANDARD * 0.51e-6, (at, found, expected)
