#!/usr/bin/env python3
"""Runs the built program, $PROGRAM, on large files whose last box has a draw count of 100,001.

Each is refused in a second or two, and in under 100 MB. The bounds allow for a slower machine.
"""

import json
import os
import resource
import subprocess
from pathlib import Path


def items(prefix, weights):
    return [{"item": f"{prefix}-{at}", "weight": weight} for at, weight in enumerate(weights)]


def inner(names):
    return [{"table": name, "weight": 1} for name in names]


def expect_refused(tables, boxes, message="a draw count is over 100,000"):
    boxes = [{"id": f"b{at}", "name": "B", "table": "all", "draws": [1, 10], **box} for at, box in enumerate(boxes)]
    boxes[-1]["draws"] = [100_001]
    Path("in.json").write_text(json.dumps({"tables": tables, "boxes": boxes}))
    ended = subprocess.run([os.environ["PROGRAM"], "in.json"], capture_output=True, text=True, timeout=20)
    assert (ended.returncode, ended.stdout, ended.stderr) == (1, "", f"prize-odds: {boxes[-1]['id']}: {message}\n"), ended
    assert resource.getrusage(resource.RUSAGE_CHILDREN).ru_maxrss < 200_000, "it took over 200 MB"


seasons = {f"s{at}": items(f"s{at}", [1] * 5) for at in range(2000)}
expect_refused({"all": inner(seasons), **seasons}, [{"no_duplicates": list(seasons)}])
expect_refused({"all": items("c", [1 + at % 3 for at in range(5000)])}, [{}] * 1000)
