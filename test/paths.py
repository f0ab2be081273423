#!/usr/bin/env python3
"""Gives the built program, $PROGRAM, one file in two roles, in each way that it can be reached.

Each run has to be refused, and to leave the folder just as it was.
"""
import itertools
import os
import subprocess
import tempfile
from pathlib import Path

NAMES_OF_PLOT = ["plot", "./plot", "here/plot", "soft", "hard"]
NAMES_OF_NEW = ["new", "./new", "here/new", "ahead", "further"]
WAYS_TO_READ = [
    '"$PROGRAM" {name} {options}',
    '"$PROGRAM" - {options} < {name}',
    '"$PROGRAM" - {options} <> {name}',
    '"$PROGRAM" /dev/stdin {options} < {name}',
    '(read title; "$PROGRAM" - {options}) < {name}',
]


def set_up(folder):
    (folder / "plot").write_text("# title\npage 8 4\n2 2 4 #0000ff\n")
    (folder / "old").write_text("an earlier figure")
    (folder / "here").symlink_to(".")
    (folder / "soft").symlink_to("plot")
    (folder / "ahead").symlink_to("new")
    (folder / "further").symlink_to("ahead")
    os.link(folder / "plot", folder / "hard")


def contents(folder):
    return {path.name: os.readlink(path) if path.is_symlink() else path.read_bytes() for path in folder.iterdir()}


def check(way, name, out, preview, refusal):
    command = way.format(name=name, options=f"--dpi 72 --out {out} --preview {preview}")
    with tempfile.TemporaryDirectory(dir=".") as folder:
        set_up(Path(folder))
        before = contents(Path(folder))
        result = subprocess.run(command, shell=True, cwd=folder, capture_output=True, text=True)
        changed = {name for name, _ in before.items() ^ contents(Path(folder)).items()}

    expected = (2, f"slim: {refusal}\n", set()) if refusal else (0, "", {out, preview})
    found = (result.returncode, result.stderr, changed)
    assert found == expected, f"{command}: {found}"


for way, name in itertools.product(WAYS_TO_READ, NAMES_OF_PLOT):
    check(way, name, "old", "new", refusal=None)
    for output in NAMES_OF_PLOT:
        check(way, name, output, "new", "an output would overwrite the input")
        check(way, name, "new", output, "an output would overwrite the input")

for out, preview in itertools.product(NAMES_OF_NEW, repeat=2):
    check(WAYS_TO_READ[0], "plot", out, preview, "--out and --preview are the same file")
