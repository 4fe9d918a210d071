#!/usr/bin/env python3
"""Runs the built program, $PROGRAM, on boxes far beyond each limit, and on the most draws.

Each refusal takes a few seconds at most, and about 100 MB. The bounds allow for a slower machine.
"""

import json
import os
import random
import resource
import subprocess
from pathlib import Path

random.seed(1)


def items(weights, prefix="r"):
    return [{"item": f"{prefix}{at}", "weight": weight} for at, weight in enumerate(weights)]


def large(count):
    return [random.randint(10**7, 10**9) for _ in range(count)]


def run(tables, **fields):
    tables = {"all": [{"table": "rare", "weight": 1}, {"item": "gold", "weight": 1}], **tables}
    box = {"id": "box", "name": "Box", "table": "all", "draws": [1, 10], **fields}
    Path("in.json").write_text(json.dumps({"tables": tables, "boxes": [box]}))
    command = [os.environ["PROGRAM"], "in.json", "--out", "out"]
    return subprocess.run(command, capture_output=True, text=True, timeout=60)


def expect_refused(message, tables, **fields):
    ended = run(tables, **fields)
    assert (ended.returncode, ended.stdout, ended.stderr) == (1, "", f"prize-odds: box: {message}\n"), ended
    assert not Path("out").exists()
    assert resource.getrusage(resource.RUSAGE_CHILDREN).ru_maxrss < 300_000, "it took over 300 MB"


one_item = {"rare": items([1])}
expect_refused("a draw count is over 100,000", one_item, draws=[1, 2**63 - 1])
for rule in [
    {"guaranteed_at": 2**63 - 1},
    {"rise": {"after": 0, "percent": 1e-16}},
    {"rise": {"after": 2**56, "percent": 100}},
]:
    expect_refused("the wait for a guarantee is over 10,000 draws", one_item, pity={"table": "rare", **rule})

toss = {"rare": [{"table": "pickup", "weight": 1}, *items([1])], "pickup": items([1], "p")}
for wait, wins in [(1, 2**63 - 1), (10_000, 10_000), (2**63 - 1, 2**63 - 1)]:
    pity = {"table": "rare", "guaranteed_at": wait, "featured": {"table": "pickup", "guaranteed_at": wins}}
    expect_refused("the wait for a guarantee is over 10,000 draws", toss, pity=pity, start={"losses": 2**63 - 1})

nested = {f"t{at}": items(large(3), f"t{at}-") for at in range(1000)}
for tables in [
    {"rare": items(large(40))},
    {"rare": items(large(100_000))},
    {"rare": items(range(1, 5000))},  # Most of these sets are of a kind that's been counted.
    {"rare": items([1] * 300_000)},
    {"rare": [{"table": name, "weight": 1} for name in nested], **nested},
]:
    expect_refused('the protected table "rare" has too many different weights', tables, no_duplicates=["rare"])

ended = run(one_item, draws=[100_000])
assert ended.returncode == 0 and ended.stdout.count("100.00% -> >99.99%") == 2, ended

pity = {"table": "rare", "guaranteed_at": 100, "featured": {"table": "pickup", "guaranteed_at": 100}}
ended = run(toss, pity=pity, start={"misses": 90, "losses": 99})
assert ended.returncode == 0 and "94.37% -> guaranteed" in ended.stdout, ended
assert "[pickup] is guaranteed within 10,000 draws." in Path("out/box.txt").read_text()
