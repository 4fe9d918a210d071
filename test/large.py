#!/usr/bin/env python3
"""Runs the built program, $PROGRAM, on a box of a real game's size: 340 items, over 900 draws."""

import json
import os
import re
import subprocess
from pathlib import Path


def items(prefix, weights):
    return [{"item": f"{prefix}{at}", "weight": weight} for at, weight in enumerate(weights)]


tables = {
    "all": [
        {"table": "legendary", "weight": 6},
        {"table": "epic", "weight": 51},
        {"table": "common", "weight": 943},
    ],
    "legendary": items("legendary", [1] * 5 + [3] * 5),
    "epic": items("epic", [1] * 20 + [2] * 10),
    "common": items("common", [1 + at % 10 for at in range(300)]),
}
box = {
    "id": "large",
    "name": "Large",
    "table": "all",
    "draws": [1, 89, 90, 899, 900],
    "pity": {"table": "legendary", "rise": {"after": 73, "percent": 6}, "guaranteed_at": 90},
    "no_duplicates": ["legendary", "epic"],
}
Path("in.json").write_text(json.dumps({"places": 4, "tables": tables, "boxes": [box]}))
subprocess.run([os.environ["PROGRAM"], "in.json", "--out", "out"], check=True, stdout=subprocess.DEVNULL)


def rows(section):
    """Maps each row's name to its cells, leaving out the two heading lines."""
    cells = [re.split(" {2,}", line) for line in section.splitlines()[2:]]
    return {row[0]: row[1:] for row in cells}


sections = Path("out/large.txt").read_text().split("\n\n")
on_draw, within = rows(sections[3]), rows(sections[4])

# Each displayed chance is within half a digit of the exact one, and those add up to 100%.
assert len(on_draw) == 340
for column in zip(*on_draw.values()):
    assert abs(sum(float(cell.rstrip("%")) for cell in column) - 100) <= 340 * 0.00005, column

# The expected wait is the sum of the chances of still waiting.
waiting, expected = 1, 0
for draw in range(1, 91):
    expected += waiting
    waiting *= 1 - 0.006 - 0.06 * max(draw - 73, 0)
legendary = within.pop("Any from [legendary]")
assert legendary == ["0.6000%", ">99.9999%", *["guaranteed"] * 3, f"{expected:.4f}"], legendary

# Ten guarantees give all ten items. One draw fewer can fail, however unlikely that is.
for name, cells in within.items():
    assert "guaranteed" not in cells[:4], name
    assert (cells[4] == "guaranteed") == name.startswith("legendary"), name
