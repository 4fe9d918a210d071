#!/usr/bin/env python3
"""Runs the built program, $PROGRAM, on README.md's example, which has to be just as it's shown."""

import json
import textwrap
from pathlib import Path

from harness import report_of

project = Path(__file__).resolve().parent.parent
source = (project / "examples/chest.json").read_text()
report = report_of(**json.loads(source))

readme = (project / "README.md").read_text()
for text in source, report, Path("out/chest.txt").read_text():
    assert f"\n\n{textwrap.indent(text, '    ')}\n" in readme, text
