#!/usr/bin/env python3
"""Runs the built program, $PROGRAM, on the most draws and the longest featured wait that it accepts."""

from harness import box, inner, items, notice, report_of

half_rare = [{"table": "rare", "weight": 1}, {"item": "gold", "weight": 1}]

report = report_of({"all": half_rare, "rare": items("r", [1])}, [box(draws=[100_000])], seconds=60)
assert report.count("100.00% -> >99.99%") == 2, report

tables = {"all": half_rare, "rare": inner("pickup") + items("r", [1]), "pickup": items("p", [1])}
pity = {"table": "rare", "guaranteed_at": 100, "featured": {"table": "pickup", "guaranteed_at": 100}}
report = report_of(tables, [box(pity=pity, start={"misses": 90, "losses": 99})], seconds=60)
assert "94.37% -> guaranteed" in report, report
assert "[pickup] is guaranteed within 10,000 draws." in notice()
