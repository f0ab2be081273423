#!/usr/bin/env python3
"""Runs a million marks through the built program, $PROGRAM, and checks its files with Python's zlib.

The PDF is painted from its own outlines. That has to match both the preview, and a painting of all
the input's marks that is worked out here. With --drop-redundant, it has to be the same again.
With --min-size, it has to match a painting of the marks with their sizes raised.
"""
import random
import re
import struct
import sys
import zlib

sys.dont_write_bytecode = True
from built import outputs

DPI, WIDTH, HEIGHT = 300, 900, 600
COUNT = 1_000_000
COLORS = ["1f77b4", "ff7f0e", "2ca02c", "d62728"]
SHAPES = {
    "circle": lambda x, y, r: x * x + y * y <= r * r,
    "square": lambda x, y, r: True,
    "diamond": lambda x, y, r: abs(x) + abs(y) <= r,
    "triangle": lambda x, y, r: 2 * abs(x) + y <= r,
}


def make_marks():
    """Returns marks whose lengths are in thousandths of a point."""
    rng = random.Random(1)
    for _ in range(COUNT):
        series = rng.randrange(4)
        x = round(rng.gauss(55_000 + 35_000 * series, 17_000))
        y = round(rng.gauss(55_000 + 30_000 * (series % 2), 15_000))
        yield x, y, rng.choice([100, 700, 1200]), COLORS[series], list(SHAPES)[series]


def paint(stamped):
    """Paints (left, bottom, color, runs) from back to front. A run is (row, start, end)."""
    rows = [bytearray(b"\xff" * 3 * WIDTH) for _ in range(HEIGHT)]
    for left, bottom, color, runs in stamped:
        for row, start, end in runs:
            start, end = max(left + start, 0), min(left + end, WIDTH)
            if 0 <= bottom + row < HEIGHT and start < end:
                rows[bottom + row][3 * start : 3 * end] = color * (end - start)
    return rows


def snap(marks):
    stamps = {}
    for x, y, size, color, shape in marks:
        side = max((size * DPI + 36_000) // 72_000, 1)
        if (shape, side) not in stamps:
            stamps[shape, side] = [
                (row, column, side - column)
                for row in range(side)
                for column in range(side)
                if SHAPES[shape](2 * column + 1 - side, 2 * row + 1 - side, side)
                and (column == 0 or not SHAPES[shape](2 * column - 1 - side, 2 * row + 1 - side, side))
            ]
        left, bottom = ((center * DPI - 36_000 * (side - 1)) // 72_000 for center in (x, y))
        yield left, bottom, bytes.fromhex(color), stamps[shape, side]


def pdf_stream(pdf, number):
    table = int(pdf.rsplit(b"startxref", 1)[1].split()[0])
    offset = int(pdf[table:].splitlines()[2 + number][:10])
    head = re.compile(rb"%d 0 obj\n<<.*/Length (\d+)>>\nstream\n" % number).match(pdf, offset)
    return zlib.decompress(pdf[head.end() : head.end() + int(head[1])]).decode()


def runs_inside(path):
    corners = [(int(x), int(y)) for x, y in re.findall(r"(\d+) (\d+) [ml]", path)]
    crossings = {}
    for (x, y), (_, next_y) in zip(corners, corners[1:] + corners[:1]):
        for row in range(min(y, next_y), max(y, next_y)):
            crossings.setdefault(row, []).append(x)
    return [(row, *sorted(xs)) for row, xs in crossings.items()]


def read_pdf(pdf):
    names = re.findall(rb"(/\w+) (\d+) 0 R", re.search(rb"/XObject<<(.*?)>>", pdf)[1])
    stamps = {name.decode(): runs_inside(pdf_stream(pdf, int(number))) for name, number in names}
    scale, *lines = pdf_stream(pdf, 4).splitlines()
    assert scale == "0.24 0 0 0.24 0 0 cm" and b"/MediaBox[0 0 216 144]" in pdf
    x, y, color, saved = 0, 0, None, []
    for line in lines:
        *operands, operator = line.replace("/", " /").split()
        if operator == "q":
            saved.append((x, y, color))
        elif operator == "Q":
            x, y, color = saved.pop()
        elif operator == "rg":
            color = bytes(round(255 * float(level)) for level in operands)
        else:
            assert operands[:4] == ["1", "0", "0", "1"] and (operands[6], operator) == ("cm", "Do")
            x, y = x + int(operands[4]), y + int(operands[5])
            yield x, y, color, stamps[operands[7]]
    assert not saved


def read_png(png):
    chunks, at = {}, 8
    while at < len(png):
        size, kind = struct.unpack_from(">I4s", png, at)
        end = at + 8 + size
        assert zlib.crc32(png[at + 4 : end]).to_bytes(4, "big") == png[end : end + 4]
        chunks[kind] = chunks.get(kind, b"") + png[at + 8 : end]
        at = end + 4
    assert chunks[b"IHDR"] == struct.pack(">IIBBBBB", WIDTH, HEIGHT, 8, 2, 0, 0, 0)
    data, step = zlib.decompress(chunks[b"IDAT"]), 1 + 3 * WIDTH
    assert data[::step] == bytes(HEIGHT)
    return [data[at + 1 : at + step] for at in range(0, len(data), step)][::-1]


marks = list(make_marks())
lines = (f"{x / 1000} {y / 1000} {size / 1000} #{color} {shape}\n" for x, y, size, color, shape in marks)
text = ("page 216 144\n" + "".join(lines)).encode()
with open("plot", "wb") as plot:
    plot.write(text)

# A pipe is read from its start. A file's parts are dealt to cores that all work at once.
report, pdf, png = outputs("-", DPI, cores=4, piped=text)
for cores in (1, 3, 8):
    assert outputs("plot", DPI, cores=cores) == (report, pdf, png), f"the files differ on {cores} cores"
with open("plot") as plot:
    assert outputs("-", DPI, cores=4, stdin=plot) == (report, pdf, png), "the files differ after < plot"

preview = read_png(png)
written = list(read_pdf(pdf))
assert f"marks read: {COUNT}\n" in report and f"marks kept: {len(written)}\n" in report, report
assert paint(written) == preview, "the preview isn't what the PDF draws"
assert paint(snap(marks)) == preview, "dropping or reordering marks changed a pixel"
assert len(written) < COUNT / 4 and len(pdf) < 4 * len(written), (len(written), len(pdf))

thinned = outputs("-", DPI, "--drop-redundant", cores=4, piped=text)
for cores in (1, 3, 8):
    assert outputs("plot", DPI, "--drop-redundant", cores=cores) == thinned, f"the thinned files differ on {cores} cores"

needed = list(read_pdf(thinned[1]))
assert f"marks kept: {len(needed)}\n" in thinned[0], thinned[0]
assert f"dropped though visible: {len(written) - len(needed)}\n" in thinned[0], thinned[0]
assert thinned[2] == png and paint(needed) == preview, "dropping redundant marks changed a pixel"
assert len(needed) < len(written), "no mark was redundant"

enlarged = outputs("-", DPI, "--min-size", "0.9", cores=4, piped=text)
for cores in (1, 3, 8):
    assert outputs("plot", DPI, "--min-size", "0.9", cores=cores) == enlarged, f"the enlarged files differ on {cores} cores"

raised = paint(snap((x, y, max(size, 900), color, shape) for x, y, size, color, shape in marks))
assert read_png(enlarged[2]) == raised, "the preview isn't that of the raised sizes"
assert paint(read_pdf(enlarged[1])) == raised, "the PDF isn't that of the raised sizes"
