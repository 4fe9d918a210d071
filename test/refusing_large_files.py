#!/usr/bin/env python3
"""Runs the built program, $PROGRAM, on large files whose last box has a draw count of 100,001.

Each is refused in a few seconds at most, and in under 100 MB. The bounds allow for a slower machine.
"""

import itertools

from harness import box, expect_refused, inner, items


def expect_last_refused(tables, all_fields, message="a draw count is over 100,000"):
    boxes = [box(id=f"b{at}", **fields) for at, fields in enumerate(all_fields)]
    boxes[-1]["draws"] = [100_001]
    expect_refused(tables, boxes, message, seconds=20, megabytes=200)


seasons = {f"s{at}": items(f"s{at}-", [1] * 5) for at in range(2000)}
expect_last_refused({"all": inner(*seasons), **seasons}, [{"no_duplicates": list(seasons)}])
expect_last_refused({"all": items("c-", [1 + at % 3 for at in range(5000)])}, [{}] * 1000)

# Whatever the earlier boxes share, and whichever rule they have, each is cheap to check.
BOXES = 1000
groups = {f"g{at}": items(f"g{at}-", [1] * 20) for at in range(250)}
shared_tables = [
    {"shared": items("g0-", [1] * 5000)},
    {"shared": inner(*groups), **groups},
    # These have nearly as many kinds of set as a protected table may.
    {"shared": items("g0-", [*range(1, 61), 10**6, 10**8, 10**10])},
    {"shared": items("g0-", range(15, 1215, 10))},
    {"shared": items("g0-", [3, *range(10, 950, 10)])},
]
rules = [
    lambda at: {"owned": [f"g0-{at % 20}"]},
    lambda at: {"pity": {"table": "shared", "guaranteed_at": 10_000}},
    lambda at: {"pity": {"table": f"own{at}", "rise": {"after": at, "percent": 1}}},
    lambda at: {"no_duplicates": ["shared"], "owned": [f"g0-{at % 20}"]},
    lambda at: {"no_duplicates": [f"root{at}"], "owned": [f"own{at}-0"]},
]
for shared, rule in itertools.product(shared_tables, rules):
    tables = dict(shared)
    for at in range(BOXES):
        tables[f"root{at}"] = inner("shared", f"own{at}")
        tables[f"own{at}"] = items(f"own{at}-", [1])
    expect_last_refused(tables, [{"table": f"root{at}", **rule(at)} for at in range(BOXES)])

# Another mistake is told first, and as soon.
wrappers = {f"s{at}": inner("shared") for at in range(2000)}
tables = {"all": inner(*wrappers), **wrappers, **shared_tables[0]}
message = '"g0-0" is in a protected table, and also outside that table'
expect_last_refused(tables, [{"no_duplicates": list(wrappers)}], message)
