#!/usr/bin/env python3
"""Tries --drop-redundant on the largest page with many marks, and on a long sorted plot.

    slow/thinned_sizes.py PROGRAM
"""
import os
import random
import sys
import tempfile

sys.dont_write_bytecode = True
sys.path.append(os.path.join(os.path.dirname(os.path.abspath(__file__)), "..", "test"))
from built import run

PROGRAM = os.path.abspath(sys.argv[1])
folder = tempfile.TemporaryDirectory()
os.chdir(folder.name)


def compare(lines):
    """Returns how many marks are kept without and with --drop-redundant, and the ratio of their memory."""
    with open("plot", "w") as plot:
        plot.writelines(lines)
    whole = run("plot", 2400, program=PROGRAM, preview="/dev/null")
    thinned = run("plot", 2400, "--drop-redundant", program=PROGRAM, preview="/dev/null")
    assert thinned.count("dropped though visible") == whole.count("marks kept") - thinned.count("marks kept")
    for name in ("kept though hidden", "pixels changed"):
        assert thinned.count(name) == whole.count(name), name
    return whole.count("marks kept"), thinned.count("marks kept"), thinned.megabytes / whole.megabytes


rng = random.Random(1)

# Only the square at the back is needed, and the red dot, and the blue dot on that.
largest = ["page 14400 14400\n", "2000 2000 4000 #0000ff square\n", "2000 2000 3000 #0000ff\n"]
largest += [f"{20 + 10 * (i % 300)} {20 + 10 * (i // 300)} 3 #0000ff\n" for i in range(90_000)]
largest += ["14390 14390 6 #ff0000\n", "14390 14390 3 #0000ff\n"]
whole, thinned, memory_ratio = compare(largest)
assert (whole, thinned) == (90_004, 3) and memory_ratio < 1.25, (whole, thinned, memory_ratio)

COUNT = 1_000_000
series = (f"{10 + 100 * i / COUNT:.4f} {rng.gauss(144, 15):.3f} 2.5 #1f77b4\n" for i in range(COUNT))
whole, thinned, _ = compare(["page 432 288\n", *series])
assert whole > COUNT / 2 and thinned < whole / 50, (whole, thinned)
