# Dense Plot Slimmer

`slim` shrinks a scatter plot that has millions of marks. It drops the marks that are buried at your print resolution, snaps the rest to the printer's pixels, and reorders those that don't overlap so that their coordinates compress well. It writes a PDF to place in the page and a PNG preview, and counts the pixels that changed.

## Try it

    stet build -o tmp/slim
    cd tmp
    awk 'BEGIN {
      print "page 432 288"
      split("#1f77b4 #ff7f0e #2ca02c", colors)
      for (i = 0; i < 1000000; i++) {
        k = i % 3; r = 25 * sqrt(-2 * log(1 - rand())); a = 6.2832 * rand()
        print 126 + 90 * k + r * cos(a), 120 + 50 * (k % 2) + r * sin(a), 3, colors[k + 1]
      }
    }' > plot.txt
    ./slim plot.txt --dpi 600 --out plot.pdf --preview plot.png

That turns 26 MB of marks into a PDF of about 90 KB, and prints something like this:

    marks read: 1000000
    marks dropped: 972470
    marks kept: 27530
    kept though hidden: 0
    pixels changed: 24495 of 8640000

- **Kept though hidden** counts the marks that show nowhere but overlap no other, such as a speck that snaps to the same pixel as its neighbor, or a lone mark off the page.
- **Pixels changed** compares the result with the original, both drawn at that resolution on white. Every change comes from snapping.

`--dpi` is a whole number from 1 to 9600, and the file `-` is standard input. The exit code is 1 for a mistake in the figure, 2 for a wrong option or an input that can't be read, and 3 if an output can't be written.

Place the PDF at its own size. Its marks follow the edges of the printer's pixels, so they look stepped if you zoom in.

## The input

    # The page comes first, and then the marks from back to front.
    page 432 288
    100 50.25 3 #1f77b4
    101.5 51 2.5 #ff7f0e diamond

A mark is `X Y SIZE #RRGGBB [SHAPE]`, with spaces or tabs between the fields. Lengths are in points (1/72 inch), from the page's lower left corner. The shape is `circle` (the default), `square`, `diamond` or `triangle`, and fits a square box whose center is at X and Y and whose side is SIZE. Pages and marks can be up to 14,400 points across, and coordinates run from -100,000 to 100,000.

## Speed

These times are for ten million marks (250 MB of text) on a 6 by 4 inch page, at 600 dpi on four cores.

| Marks | Kept | PDF | PDF if not reordered | Time |
|-|-:|-:|-:|-:|
| 3 pt dots | 51,225 | 178 KB | 328 KB | 1.7 s |
| 0.5 pt dots | 1,012,760 | 2.4 MB | 6.4 MB | 2.8 s |
| 0.05 pt specks, each under a pixel | 4,312,456 | 7.4 MB | 27 MB | 7.1 s |

Large marks in a tight pile are slower: a million 100 pt circles on nearly one spot take about 30 s. So are many lone specks that are hidden right beside such a pile, since each is compared with all of it.

## What's proved and what's tested

Proved, for every input:
- Snapping moves a mark's center by at most half a pixel each way, gives it the nearest size that's at least one pixel, and keeps its color and shape.
- The span that's worked out for a row of a shape has just the pixels whose centers are in the shape, and a span's coverage mask has just that span's bits. Painting with those masks is only tested.
- The box that reordering uses for a mark's width or height holds the mark both as drawn and as snapped, and boxes that share a pixel share a cell. Ordering the marks by those cells is only tested.
- The number that's worked out for a color's level in the PDF gives the same level back.
- No file is saved unless reading the figure succeeded. That each kind of mistake is noticed is only tested.

Tested against slow, plain models, on generated figures:
- A mark that overlaps no other is never dropped, and every other hidden mark is.
- Surviving marks that overlap keep their order.
- Dropping and reordering marks changes no pixel of the snapped figure.
- The preview shows what the PDF draws, and the count of changed pixels is exact.

test/million.py also runs a million marks through the built program, and paints the PDF with a reader of its own. The PDF hasn't been tried in a real viewer or printer.
