"""What the scripts share: writing a file, running the built program on it, and reading a notice."""

import json
import os
import re
import resource
import subprocess
from pathlib import Path


def items(prefix, weights):
    """Returns an entry for each weight, whose item is the prefix and a number from 0."""
    return [{"item": f"{prefix}{at}", "weight": weight} for at, weight in enumerate(weights)]


def inner(*names, weight=1):
    """Returns an entry for each of these tables."""
    return [{"table": name, "weight": weight} for name in names]


def box(**fields):
    return {"id": "box", "name": "Box", "table": "all", "draws": [1, 10], **fields}


def run(tables, boxes, *, places=2, notices=True, seconds=None, megabytes=None):
    """Runs $PROGRAM. The bound on memory covers the script's earlier runs too."""
    Path("in.json").write_text(json.dumps({"places": places, "tables": tables, "boxes": boxes}))
    command = [os.environ["PROGRAM"], "in.json", *(["--out", "out"] if notices else [])]
    ended = subprocess.run(command, capture_output=True, text=True, timeout=seconds)
    if megabytes:
        kilobytes = resource.getrusage(resource.RUSAGE_CHILDREN).ru_maxrss
        assert kilobytes < 1000 * megabytes, f"it took over {megabytes} MB"
    return ended


def report_of(tables, boxes, **options):
    ended = run(tables, boxes, **options)
    assert ended.returncode == 0, ended.stderr
    return ended.stdout


def expect_refused(tables, boxes, message, **options):
    """Expects the last box to be refused with this message, and nothing to be written."""
    ended = run(tables, boxes, **options)
    expected = (1, "", f"prize-odds: {boxes[-1]['id']}: {message}\n")
    assert (ended.returncode, ended.stdout, ended.stderr) == expected, ended
    assert not Path("out").exists()


def notice():
    return Path("out/box.txt").read_text()


def on_draw_rows():
    return _rows_below("Chance that a given draw gives each prize")


def within_rows():
    return _rows_below("Chance of winning each prize at least once")


def _rows_below(heading):
    """Maps the name of each row in one of the notice's tables to its cells."""
    lines = notice().split(f"\n\n{heading}\n")[1].split("\n\n")[0].splitlines()[1:]
    rows = {name: cells for name, *cells in (re.split(" {2,}", line) for line in lines)}
    assert len(rows) == len(lines), "two rows have one name"
    return rows


def percent(cell):
    return float(cell.rstrip("%"))
