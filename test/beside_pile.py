#!/usr/bin/env python3
"""Gives the built program, $PROGRAM, a million lone specks in a corner of the box around a pile.

That should take about a second. Comparing each speck with each circle would take half an hour.
"""
import random
import sys

sys.dont_write_bytecode = True
from built import run

COUNT = 1_000_000

rng = random.Random(1)
with open("plot", "w") as plot:
    plot.write("page 432 288\n")
    for i in range(COUNT):
        plot.write(f"{210.2 + i % 1000 / 1000:.4f} {138.2 + i // 1000 / 1000:.4f} 0.0005 #ff0000\n")
    for _ in range(COUNT):
        plot.write(f"{rng.uniform(215.9, 216.1):.4f} {rng.uniform(143.9, 144.1):.4f} 12 #0000ff\n")

for options in ([], ["--drop-redundant"]):
    report = run("plot", 600, *options, timeout=40).report

    # One speck shows in each pixel of columns 1751 to 1759 and rows 1151 to 1159.
    assert f"kept though hidden: {COUNT - 81}\n" in report, report
