#!/usr/bin/env python3
"""Times the program on five plots of 20 million marks each, at 600 and 2400 dpi.
Each is run both without and with --drop-redundant.

    slow/five_plots.py FOLDER PROGRAM [OLD_PROGRAM]

The plots take 2.7 GB, and are left in FOLDER for the next run. With an old program, it also checks
that the two print the same report, and write files that are the same once they're decompressed.
"""
import filecmp
import hashlib
import os
import re
import struct
import subprocess
import sys
import zlib

sys.dont_write_bytecode = True
sys.path.append(os.path.join(os.path.dirname(os.path.abspath(__file__)), "..", "test"))
from built import run

FRAME = """
function normal() { return sqrt(-2 * log(1 - rand())) * cos(6.283185307 * rand()) }
function within(n, low, high) { return n < low ? low : n > high ? high : n }
BEGIN {
  srand(1); n = 20000000
  split("1f77b4 ff7f0e 2ca02c d62728 9467bd 8c564b e377c2 7f7f7f bcbd22 17becf", colors)
  split("circle square diamond triangle", shapes)
  print "page 432 288"
  for (i = 0; i < n; i++) { MARK }
}"""

PLOTS = {
    "clouds": r"""k = int(3 * rand())
        printf "%.3f %.3f 3 #%s\n", 126 + 90 * k + 30 * normal(), 120 + 50 * (k % 2) + 30 * normal(), colors[k + 1]""",
    "clusters": r"""if (i % (n / 20) == 0) { x = 40 + 352 * rand(); y = 40 + 208 * rand(); spread = 6 + 12 * rand() }
        printf "%.3f %.3f 0.5 #%s\n", x + spread * normal(), y + spread * normal(), colors[int(20 * i / n) % 10 + 1]""",
    "manhattan": r"""y = -9.5 * log(1 - rand()) * (i % 400000 < 300 ? 3 : 1)
        printf "%.4f %.3f 2.5 #%s\n", 10 + 412 * i / n, 12 + y, colors[int(22 * i / n) % 2 + 1]""",
    "mixed": r"""printf "%.2f %.2f %.2f #%06x %s\n", 216 + 55 * normal(), 144 + 38 * normal(), 1 + 11 * rand(),
        int(16777215 * rand()), shapes[int(4 * rand()) % 4 + 1]""",
    "survey": r"""printf "%d %d 6 #%s\n", 36 + 40 * within(int(5 + 2 * normal()), 0, 9),
        36 + 36 * within(int(3.5 + 1.4 * normal()), 0, 6), colors[int(2 * rand()) + 1]""",
}


def make_plots(folder):
    missing = [name for name in PLOTS if not os.path.exists(f"{folder}/{name}.txt")]
    jobs = [
        subprocess.Popen(["awk", FRAME.replace("MARK", PLOTS[name])], stdout=open(f"{folder}/{name}.part", "w"))
        for name in missing
    ]
    for name, job in zip(missing, jobs):
        assert job.wait() == 0
        os.rename(f"{folder}/{name}.part", f"{folder}/{name}.txt")


def median_run(*arguments, **how):
    return sorted((run(*arguments, **how) for _ in range(5)), key=lambda one: one.seconds)[2]


def costs(one):
    return f"{one.seconds:7.3f} s {one.megabytes:5.0f} MB"


def contents(out):
    """Returns a hash of what the two files hold, however it's compressed."""
    digest = hashlib.sha256()

    def add_inflated(stream):
        inflater = zlib.decompressobj()
        for at in range(0, len(stream), 1024):
            digest.update(inflater.decompress(stream[at : at + 1024]))
        assert inflater.eof

    pdf, at = open(f"{out}.pdf", "rb").read(), 0
    while head := re.compile(rb"/Length (\d+)>>\nstream\n").search(pdf, at):
        digest.update(pdf[at : head.start()])
        at = head.end() + int(head[1])
        add_inflated(pdf[head.end() : at])

    png, at, stream = open(f"{out}.png", "rb").read(), 8, bytearray()
    while at < len(png):
        size, kind = struct.unpack_from(">I4s", png, at)
        if kind == b"IDAT":
            stream += png[at + 8 : at + 8 + size]
        else:
            digest.update(png[at : at + 12 + size])
        at += 12 + size
    add_inflated(stream)
    return digest.digest()


def main(folder, program, old_program=None):
    os.makedirs(folder, exist_ok=True)
    make_plots(folder)
    cases = [(name, dpi) for name in PLOTS for dpi in (600, 2400)]

    # All the timing comes first, since a child's peak memory counts what this script held.
    reports = {}
    for name, dpi in cases:
        out = f"{folder}/{name}{dpi}"
        whole = median_run(f"{folder}/{name}.txt", dpi, out=out, program=program)
        reports[name, dpi] = whole.report
        pdf, png = (os.path.getsize(f"{out}.{kind}") / 1000 for kind in ("pdf", "png"))
        print(f"{name:10}{dpi:5} dpi {costs(whole)}   PDF {pdf:5.0f} KB   PNG {png:5.0f} KB", flush=True)

    for name, dpi in cases:
        out = f"{folder}/thinned"
        thinned = median_run(f"{folder}/{name}.txt", dpi, "--drop-redundant", out=out, program=program)
        kept, pdf = thinned.count("marks kept"), os.path.getsize(f"{out}.pdf") / 1000
        assert filecmp.cmp(f"{out}.png", f"{folder}/{name}{dpi}.png", shallow=False), (name, dpi)
        print(f"{name:10}{dpi:5} dpi {costs(thinned)}   PDF {pdf:5.0f} KB   thinned to {kept}", flush=True)

    for name, dpi in cases if old_program else []:
        old = run(f"{folder}/{name}.txt", dpi, out=f"{folder}/old", program=old_program)
        assert old.report == reports[name, dpi], (name, dpi)
        assert contents(f"{folder}/old") == contents(f"{folder}/{name}{dpi}"), (name, dpi)
        print(f"{name:10}{dpi:5} dpi is the same as the old program's, which took {costs(old)}")


if __name__ == "__main__":
    main(*sys.argv[1:])
