#!/usr/bin/env python3
"""Runs README.md's example with the built program, $PROGRAM, which has to print the report shown."""
import os
import re
import subprocess
import textwrap
from pathlib import Path

readme = (Path(__file__).parent.parent / "README.md").read_text()
samples = [textwrap.dedent(lines) for lines in re.findall(r"(?:^    .*\n)+", readme, re.MULTILINE)]
[commands] = [sample for sample in samples if "./slim " in sample]
[report] = [sample for sample in samples if sample.startswith("marks read")]

os.symlink(os.environ["PROGRAM"], "slim")
printed = subprocess.run(["sh", "-ec", commands], stdout=subprocess.PIPE, text=True, check=True).stdout
assert printed == report, printed
