#!/usr/bin/env python3
"""Runs the built program, $PROGRAM, on a banner of 100 items with a featured wait of 180.

That takes a few seconds. Most of the items are in one protected table on both sides of the pity
table, which is the slowest shape. Their figures are checked in floats, draw by draw.
"""

import json
import os
import re
import subprocess
from collections import Counter
from pathlib import Path

DRAWS = [1, 109, 110, 360]
STANDARD = 96


def items(prefix, count):
    return [{"item": f"{prefix}{at}", "weight": [1, 2, 5][at % 3]} for at in range(count)]


tables = {
    "all": [{"table": "legend", "weight": 6}, {"table": "standard", "weight": 251}, {"item": "gold", "weight": 743}],
    "legend": [{"table": "pickup", "weight": 1}, {"table": "standard", "weight": 1}],
    "pickup": items("pickup", 3),
    "standard": items("standard", STANDARD),
}
featured = {"table": "pickup", "guaranteed_at": 2}
box = {
    "id": "banner",
    "name": "Banner",
    "table": "all",
    "draws": DRAWS,
    "pity": {"table": "legend", "rise": {"after": 73, "percent": 6}, "guaranteed_at": 90, "featured": featured},
    "no_duplicates": ["pickup", "standard"],
    "start": {"misses": 70},
}
Path("in.json").write_text(json.dumps({"places": 6, "tables": tables, "boxes": [box]}))
subprocess.run([os.environ["PROGRAM"], "in.json", "--out", "out"], check=True, stdout=subprocess.DEVNULL, timeout=60)

notice = Path("out/banner.txt").read_text()
assert "- A prize from [pickup] is guaranteed within 180 draws.\n" in notice
rows = [re.split(" {2,}", line) for line in notice.split("\n\n")[5].splitlines()[2:]]
within = {row[0]: row[1:] for row in rows}
assert len(within) == 102

# The start leaves 110 draws of the wait.
assert within["Any from [pickup]"][:4] == ["0.300000%", ">99.999999%", "guaranteed", "guaranteed"]

# owns[draws] is how many of the standard items a player is expected to own by then.
owns, states = [], {(0, 0, 70): 1}
while len(owns) <= 800:
    owns.append(STANDARD - sum(chance * (STANDARD - owned) for (owned, _, _), chance in states.items()))
    after = Counter()
    for (owned, losses, misses), chance in states.items():
        if owned == STANDARD or chance < 1e-18:
            continue
        hit = min(0.006 + 0.06 * max(misses - 72, 0), 1)
        loss = 0 if losses else hit / 2
        after[owned, 0, 0] += chance * (hit - loss)
        after[owned + 1, 1, 0] += chance * loss
        after[owned + 1, losses, misses + 1] += chance * (1 - hit) * 251 / 994
        after[owned, losses, misses + 1] += chance * (1 - hit) * 743 / 994
    states = after

# Added up over the items, the chances make that count, and the expected draws count each item once
# for every draw that it's missing before.
sums = [100 * owns[draws] for draws in DRAWS] + [sum(STANDARD - owned for owned in owns)]
for at, expected in enumerate(sums):
    found = sum(float(within[f"standard{item}"][at].rstrip("%")) for item in range(STANDARD))
    assert abs(found - expected) < STANDARD * 0.51e-6, (at, found, expected)
