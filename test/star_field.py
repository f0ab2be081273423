#!/usr/bin/env python3
"""Enlarges five million fine dots with the built program, $PROGRAM, at 2400 dpi."""
import random
import sys

sys.dont_write_bytecode = True
from built import outputs

rng = random.Random(1)
STAR = b"%.3f %.3f 0.1 #000000\n"
text = b"page 432 288\n" + b"".join(STAR % (432 * rng.random(), 288 * rng.random()) for _ in range(5_000_000))
with open("plot", "wb") as plot:
    plot.write(text)

enlarged = outputs("plot", 2400, "--min-size", "0.25", cores=4, timeout=60)
from_pipe = outputs("-", 2400, "--min-size", "0.25", cores=3, timeout=60, piped=text)
assert from_pipe == enlarged, "the files differ from a pipe"
raised = outputs("-", 2400, cores=4, timeout=60, piped=text.replace(b" 0.1 #", b" 0.25 #"))
assert raised[2] == enlarged[2], "the previews differ"
