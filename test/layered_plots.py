#!/usr/bin/env python3
"""Checks that --drop-redundant adds only seconds, whatever sizes of mark lie on each other.

Each plot is a heap of large marks that each show a sliver, and most have fine dots in front. The
shapes, colors, sizes and places are drawn. To try others, give the first seed and how many:

    PROGRAM=... test/layered_plots.py 100 50
"""
import math
import random
import sys

sys.dont_write_bytecode = True
from timed import thin

SHAPES = ["circle", "square", "diamond", "triangle"]


# A heap has a number of marks, and a function that gives the x, y and size of the one that's some
# fraction of the way from its back to its front.
def strips(rng):
    largest, count, is_upright = rng.choice([10, 30, 60, 100]), rng.randint(1, 6), rng.random() < 0.5

    def mark_at(fraction):
        across, along = rng.randint(1, count) / (count + 1), rng.uniform(0.15, 0.85)
        x, y = (across, along) if is_upright else (along, across)
        return 432 * x, 288 * y, largest * (1.01 - fraction)

    return 500_000, mark_at


def nest(rng):
    """The marks shrink towards their center, or towards a point on their lower edge."""
    largest, sinking = rng.uniform(100, 280), rng.choice([0, 0.5])
    return 10_000, lambda fraction: (216, 144 - sinking * largest * fraction, largest * (1.001 - fraction))


def trail(rng):
    size, height, waves = rng.choice([10, 40, 100]), rng.uniform(0, 80), rng.uniform(1, 12)
    return 20_000, lambda fraction: (30 + 372 * fraction, 144 + height * math.sin(waves * fraction), size)


def backdrop(rng):
    right, up = rng.choice([(0, 1), (1, 0), (1, 1)])
    return rng.choice([256, 4000]), lambda fraction: (216 + 300 * right * fraction, 144 + 300 * up * fraction, 432)


def draw_colors(rng):
    """Returns a function from the fraction to a color. They come in runs, or at random."""
    count = rng.choice([1, 2, 256])
    return rng.choice([lambda fraction: int(count * fraction), lambda _: rng.randrange(count)])


def layer(rng, count, mark_at):
    shapes, color_at = rng.choice([SHAPES, *([shape] for shape in SHAPES)]), draw_colors(rng)
    return "".join(
        "%.4f %.4f %.4f #%06x %s\n" % (*mark_at(i / count), color_at(i / count), rng.choice(shapes)) for i in range(count)
    )


def dots(rng):
    size, spread = rng.choice([0.03, 0.1, 0.3]), rng.choice([5, 15, 50])
    return 500_000, lambda _: (rng.gauss(216, spread), rng.gauss(144, spread), size)


def is_quick(seed):
    rng, heap = random.Random(seed), [strips, nest, trail, backdrop][seed % 4]
    kinds = [heap, dots] if rng.random() < 0.7 else [heap]
    name = f"seed {seed}, " + " behind ".join(kind.__name__ for kind in kinds)
    return thin(name, *(layer(rng, *kind(rng)) for kind in kinds)) is not None


first, count = map(int, sys.argv[1:] or (0, 12))
slow_seeds = [seed for seed in range(first, first + count) if not is_quick(seed)]
assert not slow_seeds, slow_seeds
