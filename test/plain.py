#!/usr/bin/env python3
"""Runs the built program, $PROGRAM, on large boxes whose draws are independent.

Each takes a few seconds, and under 150 MB. The bounds allow for a slower machine. A run on a box
with no rules only succeeds if every figure is the older module's, which is exactly rounded too.
"""

from harness import box, inner, items, report_of


def groups(count, size):
    tables = {
        f"t{group}": items(f"i{group}_", [pow(7, size * group + at + 6, 99_991) for at in range(size)])
        for group in range(count)
    }
    return {"all": inner(*tables), **tables}


def expect_quick(tables, draws, **fields):
    report = report_of(tables, [box(draws=draws, **fields)], places=6, seconds=45, megabytes=200)
    assert "wrong figure" not in report


expect_quick(groups(30, 20), [1, 10, 100, 10_000])

# Nor may any other mix of items, tables and draws be slow.
for count, size, draws in [(100, 10, 3000), (1, 20, 100_000), (1000, 2, 1000), (1, 10_000, 100)]:
    expect_quick(groups(count, size), [1, draws])

# A protected table that gives nothing leaves the draws independent.
tables = groups(30, 20)
tables["all"][0]["weight"] = 0
tables["t0"] = tables["t0"][:18]
expect_quick(tables, [10_000], no_duplicates=["t0"])
