#!/usr/bin/env python3
"""Runs the built program, $PROGRAM, on a file of 1,000 boxes that each have their own 50 items.

That takes a few seconds. It would take minutes if each box went through the whole file.
"""

from harness import box, items, report_of

BOXES = 1000

tables, boxes = {}, []
for at in range(BOXES):
    tables[f"all{at}"] = [{"table": f"rare{at}", "weight": 1}, {"item": "gold", "weight": 9}]
    tables[f"rare{at}"] = items(f"item{at}-", [1] * 49)
    pity = {"table": f"rare{at}", "guaranteed_at": 2}
    boxes.append(box(id=f"box{at}", table=f"all{at}", draws=[2], pity=pity))

report = report_of(tables, boxes, notices=False, seconds=60)
assert f"Notices that need correcting: {BOXES} of {BOXES}\n" in report
assert report.count("19.00% -> guaranteed") == BOXES
