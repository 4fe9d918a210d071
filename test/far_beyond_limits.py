#!/usr/bin/env python3
"""Runs the built program, $PROGRAM, on one box at a time that's far beyond a limit.

Each refusal takes a few seconds at most, and about 100 MB. The bounds allow for a slower machine.
"""

import random

from harness import box, expect_refused, inner, items

random.seed(1)


def large(count):
    return [random.randint(10**7, 10**9) for _ in range(count)]


def expect_beyond(message, tables, **fields):
    tables = {"all": [{"table": "rare", "weight": 1}, {"item": "gold", "weight": 1}], **tables}
    expect_refused(tables, [box(**fields)], message, seconds=60, megabytes=300)


one_item = {"rare": items("r", [1])}
expect_beyond("a draw count is over 100,000", one_item, draws=[1, 2**63 - 1])
for rule in [
    {"guaranteed_at": 2**63 - 1},
    {"rise": {"after": 0, "percent": 1e-16}},
    {"rise": {"after": 2**56, "percent": 100}},
]:
    expect_beyond("the wait for a guarantee is over 10,000 draws", one_item, pity={"table": "rare", **rule})

toss = {"rare": inner("pickup") + items("r", [1]), "pickup": items("p", [1])}
for wait, hits in [(1, 2**63 - 1), (10_000, 10_000), (2**63 - 1, 2**63 - 1)]:
    pity = {"table": "rare", "guaranteed_at": wait, "featured": {"table": "pickup", "guaranteed_at": hits}}
    expect_beyond("the wait for a guarantee is over 10,000 draws", toss, pity=pity, start={"losses": 2**63 - 1})

nested = {f"t{at}": items(f"t{at}-", large(3)) for at in range(1000)}
for tables in [
    {"rare": items("r", large(40))},
    {"rare": items("r", large(100_000))},
    {"rare": items("r", range(1, 5000))},  # Most of these sets are of a kind that's been counted.
    {"rare": items("r", [1] * 300_000)},
    {"rare": inner(*nested), **nested},
]:
    expect_beyond('the protected table "rare" has too many different weights', tables, no_duplicates=["rare"])
