#!/usr/bin/env python3
"""Runs the built program, $PROGRAM, on a file of 1,000 boxes that each have their own 50 items.

That takes a few seconds. It would take minutes if each box went through the whole file.
"""

import json
import os
import subprocess
from pathlib import Path

BOXES = 1000

tables, boxes = {}, []
for at in range(BOXES):
    tables[f"all{at}"] = [{"table": f"rare{at}", "weight": 1}, {"item": "gold", "weight": 9}]
    tables[f"rare{at}"] = [{"item": f"item{at}-{each}", "weight": 1} for each in range(49)]
    pity = {"table": f"rare{at}", "guaranteed_at": 2}
    boxes.append({"id": f"box{at}", "name": "Box", "table": f"all{at}", "draws": [2], "pity": pity})

Path("in.json").write_text(json.dumps({"tables": tables, "boxes": boxes}))
report = subprocess.run(
    [os.environ["PROGRAM"], "in.json"], check=True, stdout=subprocess.PIPE, text=True, timeout=60
).stdout

assert f"Notices that need correcting: {BOXES} of {BOXES}\n" in report
assert report.count("19.00% -> guaranteed") == BOXES
