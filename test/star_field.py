#!/usr/bin/env python3
"""Enlarges five million fine dots with the built program, $PROGRAM, at 2400 dpi."""
import os
import random
import subprocess

rng = random.Random(1)
STAR = b"%.3f %.3f 0.1 #000000\n"
text = b"page 432 288\n" + b"".join(STAR % (432 * rng.random(), 288 * rng.random()) for _ in range(5_000_000))
with open("plot", "wb") as plot:
    plot.write(text)


def run(file, cores, *options, **source):
    printed = subprocess.run(
        [os.environ["PROGRAM"], file, "--dpi", "2400", "--out", "f.pdf", "--preview", "f.png", *options],
        env={**os.environ, "STET_CORES": str(cores)}, stdout=subprocess.PIPE, check=True, timeout=60, **source,
    ).stdout
    with open("f.pdf", "rb") as pdf_file, open("f.png", "rb") as png_file:
        return printed, pdf_file.read(), png_file.read()


enlarged = run("plot", 4, "--min-size", "0.25")
assert run("-", 3, "--min-size", "0.25", input=text) == enlarged, "the files differ from a pipe"
assert run("-", 4, input=text.replace(b" 0.1 #", b" 0.25 #"))[2] == enlarged[2], "the previews differ"
