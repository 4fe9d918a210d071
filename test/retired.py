#!/usr/bin/env python3
"""Runs the built program, $PROGRAM, on a box of 50,000 items, half of which are retired."""

import json
import os
import re
import subprocess
from pathlib import Path

names = [f"item{at}" for at in range(50_000)]
entries = [{"item": name, "weight": at % 2} for at, name in enumerate(names)]
box = {"id": "old", "name": "Old", "table": "all", "draws": [1, 10], "hide_retired": True}
Path("in.json").write_text(json.dumps({"tables": {"all": entries}, "boxes": [box]}))
command = [os.environ["PROGRAM"], "in.json", "--out", "out"]
report = subprocess.run(command, check=True, stdout=subprocess.PIPE, text=True, timeout=60).stdout
notice = Path("out/old.txt").read_text()

retired, in_use = ", ".join(names[::2]), names[1::2]
assert f"\n\nRetired: {retired}\n\n" in report
assert f"\n- No longer available: {retired}.\n\n" in notice
for text in report, notice:
    assert re.findall(r"^item\d+", text, re.MULTILINE) == in_use * 2
