#!/usr/bin/env python3
"""Checks that --drop-redundant is quick on bubbles drawn largest first, and on fine dots in front
of large marks."""
import math
import random
import sys

sys.dont_write_bytecode = True
from timed import thin

rng = random.Random(1)


def bubbles(count):
    return "".join(
        f"{72 * (1 + i % 5)} {rng.uniform(44, 244):.4f} {60 * (1.01 - i / count):.4f} #1f77b4\n" for i in range(count)
    )


def rings(count):
    return "".join(f"216 144 {280 * (1 - i / count):.4f} #0000{256 * i // count:02x}\n" for i in range(count))


def sky():
    return "".join(f"216 {216 + 1.125 * i} 432 #0000{255 - i:02x} square\n" for i in range(256))


def stars(count):
    return "".join("%.4f %.4f 0.1 #ffffff\n" % (rng.gauss(216, 15), rng.gauss(144, 15)) for _ in range(count))


def on_curve(along, offset=0):
    return 30 + 372 * along, 144 + 60 * math.sin(6 * along) + offset


def band(count):
    return "".join("%.4f %.4f 40 #cccccc\n" % on_curve(i / count) for i in range(count))


def dots_on_band(count):
    return "".join("%.4f %.4f 0.1 #000000\n" % on_curve(rng.random(), rng.gauss(0, 8)) for _ in range(count))


kept = [
    thin("bubbles", bubbles(1_000_000)),
    thin("rings", rings(20_000)),
    thin("sky", sky(), stars(5_000_000)),
    thin("band", band(20_000), dots_on_band(5_000_000)),
]
assert kept == [756, 512, 977_220, 2_158_014], kept
