#!/usr/bin/env python3
"""Runs the built program, $PROGRAM, on a box of a real game's size: 340 items, over 900 draws."""

from harness import box, items, on_draw_rows, percent, report_of, within_rows

tables = {
    "all": [
        {"table": "legendary", "weight": 6},
        {"table": "epic", "weight": 51},
        {"table": "common", "weight": 943},
    ],
    "legendary": items("legendary", [1] * 5 + [3] * 5),
    "epic": items("epic", [1] * 20 + [2] * 10),
    "common": items("common", [1 + at % 10 for at in range(300)]),
}
pity = {"table": "legendary", "rise": {"after": 73, "percent": 6}, "guaranteed_at": 90}
report_of(tables, [box(draws=[1, 89, 90, 899, 900], pity=pity, no_duplicates=["legendary", "epic"])], places=4)
on_draw, within = on_draw_rows(), within_rows()

# Each displayed chance is within half a digit of the exact one, and those add up to 100%.
assert len(on_draw) == 340
for column in zip(*on_draw.values()):
    assert abs(sum(percent(cell) for cell in column) - 100) <= 340 * 0.00005, column

# The expected wait is the sum of the chances of still waiting.
waiting, expected = 1, 0
for draw in range(1, 91):
    expected += waiting
    waiting *= 1 - 0.006 - 0.06 * max(draw - 73, 0)
legendary = within.pop("Any from [legendary]")
assert legendary == ["0.6000%", ">99.9999%", *["guaranteed"] * 3, f"{expected:.4f}"], legendary

# Ten guarantees give all ten items. One draw fewer can fail, however unlikely that is.
for name, cells in within.items():
    assert "guaranteed" not in cells[:4], name
    assert (cells[4] == "guaranteed") == name.startswith("legendary"), name
