#!/usr/bin/env python3
"""Runs the built program, $PROGRAM, on large boxes with retired items."""

import itertools
import random
import re

from harness import box, inner, items, notice, report_of

random.seed(1)

# Half of 50,000 items are retired.
entries = items("item", [0, 1] * 25_000)
names = [entry["item"] for entry in entries]
report = report_of({"all": entries}, [box(hide_retired=True)], seconds=60)

retired, in_use = ", ".join(names[::2]), names[1::2]
assert f"\n\nRetired: {retired}\n\n" in report
assert f"\n- No longer available: {retired}.\n\n" in notice()
for text in report, notice():
    assert re.findall(r"^item\d+", text, re.MULTILINE) == in_use * 2


def expect_no_effect(tables, idle, live=(), **fields):
    """Protecting the `idle` tables takes little time, and changes no figure."""
    with_idle, without = [
        report_of(tables, [box(draws=[1, 10, 100], no_duplicates=protected, **fields)], seconds=20)
        for protected in ([*live, *idle], live)
    ]
    assert with_idle == without


seasons = {f"s{at}": items(f"s{at}-", [1] * 125) for at in range(200)}
root = [{"table": name, "weight": int(name in ["s0", "s1"])} for name in seasons]
for hide_retired in True, False:
    expect_no_effect({"all": root, **seasons}, list(seasons)[2:], ["s0", "s1"], hide_retired=hide_retired)

# These are the ways for a table to give nothing, with the rule that each needs.
gold, legend = items("gold-", [1]), items("legend-", [1, 3])
spring = lambda weight: inner("spring", weight=weight)
rare, pickup = inner("rare"), inner("pickup")
featured = lambda hits: {"table": "rare", "guaranteed_at": 3, "featured": {"table": "pickup", "guaranteed_at": hits}}
ways = [
    ({"all": gold + spring(0)}, None),
    ({"all": gold + inner("past", weight=0), "past": spring(1)}, None),
    ({"all": gold + rare, "rare": legend + spring(0)}, {"table": "rare", "guaranteed_at": 900}),
    ({"all": spring(1) + rare, "rare": legend}, {"table": "rare", "guaranteed_at": 1}),
    ({"all": spring(1) + rare, "rare": legend}, {"table": "rare", "rise": {"after": 0, "percent": 50}}),
    ({"all": gold + rare, "rare": spring(1) + pickup, "pickup": legend}, featured(1)),
    ({"all": gold + rare, "rare": pickup, "pickup": legend + spring(0)}, featured(2)),
]
slow_weights = [[pow(7, at + 6, 99_991) for at in range(18)], range(1, 121), [1] * 3000]
for (tables, pity), weights in itertools.product(ways, slow_weights):
    fields = {"pity": pity} if pity else {}
    owned = random.sample([f"spring-{at}" for at in range(18)], random.randrange(2))
    tables = {**tables, "spring": items("spring-", weights)}
    expect_no_effect(tables, ["spring"], owned=owned, hide_retired=random.random() < 0.5, **fields)
