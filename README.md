# Dense Plot Slimmer

`slim` shrinks a scatter plot that has millions of marks. It drops the marks that are buried at your print resolution, snaps the rest to the printer's pixels, and reorders those that don't overlap so that their coordinates compress well. It writes a PDF to place in the page and a PNG preview, and counts the pixels that changed.

## Try it

    stet build -o tmp/slim
    cd tmp
    awk 'BEGIN {
      print "page 432 288"
      split("#1f77b4 #ff7f0e #2ca02c", colors)
      for (i = 0; i < 1000000; i++) {
        k = i % 3; r = 25 * sqrt(-2 * log(1 - rand())); a = 6.2832 * rand()
        print 126 + 90 * k + r * cos(a), 120 + 50 * (k % 2) + r * sin(a), 3, colors[k + 1]
      }
    }' > plot.txt
    ./slim plot.txt --dpi 600 --out plot.pdf --preview plot.png

That turns 26 MB of marks into a PDF of about 90 KB, and prints something like this:

    marks read: 1000000
    marks dropped: 972470
    marks kept: 27530
    kept though hidden: 0
    pixels changed: 24495 of 8640000

- **Kept though hidden** counts the marks that show nowhere but overlap no other, such as a speck that snaps to the same pixel as its neighbor, or a lone mark off the page.
- **Pixels changed** compares the result with the original, both drawn at that resolution on white. Every change comes from snapping, which includes the enlarging that `--min-size` asks for.

`--dpi` is a whole number from 1 to 9600, and the file `-` is standard input. The exit code is 1 for a mistake in the figure, 2 for a wrong option, a page with too many pixels or an input that can't be read, and 3 if an output can't be written.

A page may have up to 230,400,000,000 pixels, with each side rounded up to whole pixels. That's the largest page at 2400 dpi. One with more is refused at once, and the message gives the highest `--dpi` that it allows.

If an output is the same file or pipe as standard output, as with `--out /dev/stdout`, the report goes to standard error instead. /dev/null doesn't count. If standard error is an output too, the report is left out.

Place the PDF at its own size. Its marks follow the edges of the printer's pixels, so they look stepped if you zoom in. Each size of mark has its own outline, so a small plot with many sizes can give a PDF that's larger than its input.

## Dots that are too fine to print

A press may lose dots under about a quarter of a point. With `--min-size 0.25`, each mark that's smaller than 0.25 points is snapped as if it had that size, with its own center, color and shape. The value is spelled, rounded and limited as a mark's size is, from 0.0001 to 14400.

The PDF and the preview show the enlarged marks, and their pixels decide which marks are hidden, or redundant with `--drop-redundant`. So a mark that was hidden or off the page may now be kept, and one that they bury is dropped. "Pixels changed" still compares with the sizes as written, so it includes what the enlarging changed.

Whether a mark overlaps another goes by the sizes as written too. **One that overlaps no other is never dropped,** even if enlarged marks bury it, and then counts as "kept though hidden". So a crowded plot gets lighter, but a field of dots that don't touch keeps them all.

## Plots that are sorted along an axis

In a sorted plot, each mark shows a sliver, so it's kept, though the sliver lies on the same color. `--drop-redundant` drops those marks too. The PDF paints just the same pixels, the preview is the same, and the report gains the line `dropped though visible`, which counts them. "Marks dropped" includes them.

It takes the marks that would be kept, from back to front. One is *redundant* if it overlaps another mark of the input, and the marks kept so far already paint exactly its color wherever it's in front. Bare paper has no color, so a white mark on nothing stays.

It helps most when a plot is sorted and has long runs of one color, as a Manhattan plot or a time series does. Those keep about a hundredth as many marks at 2400 dpi. Shuffled plots lose only about a third more, and those with many colors hardly any.

## The input

    # The page comes first, and then the marks from back to front.
    page 432 288
    100 50.25 3 #1f77b4
    101.5 51 2.5 #ff7f0e diamond

A mark is `X Y SIZE #RRGGBB [SHAPE]`, with spaces or tabs between the fields. Lengths are in points (1/72 inch), from the page's lower left corner. The shape is `circle` (the default), `square`, `diamond` or `triangle`, and fits a square box whose center is at X and Y and whose side is SIZE. Pages and marks can be up to 14,400 points across, and coordinates run from -100,000 to 100,000.

## Speed

These are plots of 20 million marks each (350 to 700 MB of text, already in the system's cache) on a 6 by 4 inch page, on four cores with AVX-512. Each cell is for 600 / 2400 dpi. slow/five_plots.py makes the plots and times them.

| Plot | Marks kept | PDF, KB | Seconds | Memory, MB |
|-|-:|-:|-:|-:|
| Three clouds of 3 pt dots, shuffled | 47,000 / 49,000 | 147 / 186 | 0.10 / 0.12 | 15 / 21 |
| Twenty clusters of 0.5 pt dots | 860,000 / 1,007,000 | 1,979 / 2,868 | 0.25 / 0.36 | 64 / 89 |
| A Manhattan plot of 2.5 pt dots | 442,000 / 2,650,000 | 840 / 5,709 | 0.15 / 0.45 | 43 / 121 |
| Mixed sizes, colors and shapes | 9,700 / 9,900 | 268 / 1,807 | 0.10 / 0.17 | 14 / 34 |
| Survey data on 70 spots | 70 / 70 | 1 / 2 | 0.07 / 0.07 | 11 / 12 |

A file is read from its end, where the front marks are, so most buried marks are dropped as they're read and are never stored. These cases cost more:
- **A pipe** has to be read from its start, so all its marks are held. The clouds at 600 dpi then take 0.4 s and 360 MB. `< plot.txt` is as quick as naming the file.
- **Specks under about four pixels, and marks off the page,** are held until it's known whether they overlap another. Ten million 0.05 pt specks take 2.4 s and 730 MB at 600 dpi.
- **Very large marks in a tight pile** are all painted. A million 100 pt circles on nearly one spot take 0.4 s at 600 dpi, but 22 s at 2400.
- **A huge page** has a huge preview. The largest, 200 inches each way, takes 17 s and 2 GB at 2400 dpi for a single mark, and far more memory for many. No page may have more pixels than that.

**Memory grows with the preview.** It's built in memory, and a run needs about three times the size of the PNG, or more if the marks themselves need it. The PNG grows with the page's pixels, and with the edges between colors. `--preview /dev/null` saves none of that memory, since the preview is still made. A lower `--dpi` does. These are at 2400 dpi:

| Plot | Preview, GB | Memory, GB |
|-|-:|-:|
| One mark on the largest page | 0.7 | 2 |
| Ten million 1 pt dots in random colors, on a 48 by 36 inch poster | 1.7 | 5.2 |
| A million 12 pt dots in random colors, on the largest page | 3.2 | 9.7 |

With `--drop-redundant`, the same plots give:

| Plot | Marks kept | PDF, KB | Seconds | Memory, MB |
|-|-:|-:|-:|-:|
| Three clouds | 31,000 / 32,000 | 101 / 126 | 0.09 / 0.17 | 18 / 22 |
| Twenty clusters | 630,000 / 670,000 | 1,489 / 1,981 | 0.55 / 0.80 | 108 / 156 |
| The Manhattan plot | 22,000 / 33,000 | 55 / 91 | 0.18 / 0.77 | 63 / 276 |
| Mixed | 9,700 / 9,900 | 268 / 1,807 | 0.08 / 0.13 | 18 / 34 |
| Survey data | 70 / 70 | 1 / 2 | 0.04 / 0.05 | 18 / 18 |

That was on a machine where the first table's runs took about a quarter less time. The option's cost depends on how many marks would be kept without it, and on the length of their edges. Most of its work is on one core. It adds 30 to 200 bytes for each of those marks, or more for a large one, and nothing for each pixel.
- **If half of 20 million marks show,** a run at 2400 dpi takes 4 to 7 s and up to 1.7 GB, in place of about 2 s and up to 0.9 GB.
- **The largest page** takes no more memory than without the option. With a million marks on a background as large as the page, it takes up to 10 s longer.
- **A lone speck that snaps onto its own color** can make it hold every mark, as a hidden one can without the option, to be sure that it overlaps none. The clouds at 2400 dpi then take 0.8 s and 500 MB.

These plots have large marks that each show a sliver, or marks of very different sizes. They're at 2400 dpi, on a machine that takes about twice as long as the second table's. Twice the marks take about twice as long.

| Plot | Seconds without the option | With it |
|-|-:|-:|
| A million bubbles of up to 60 pt in one color, drawn largest first | 0.9 | 1.4 |
| The same as diamonds, in two colors at random | 1.9 | 7 |
| The same as circles of up to 280 pt, in two colors at random | 10 | 16 |
| 20,000 circles on one center, shrinking from 280 pt through 256 shades | 6.4 | 2.6 |
| Five million 0.1 pt dots in front of 256 squares of 432 pt | 0.8 | 2.8 |
| Five million 0.1 pt dots along a band of 20,000 circles of 40 pt | 0.9 | 5.7 |

Two kinds of plot are known to take **a minute or more** with the option on that machine, once they're large enough:
- **Large marks that are drawn in among tens of millions of shuffled fine dots,** and not behind them all. Forty million 0.1 pt dots with 2,500 circles of 200 pt among them take 65 s and 3 GB, against 7 s and 1 GB without the option. Five million take about 15 s.
- **Millions of large marks in many colors that stand on one line, with fine dots along it.** Ten million of up to 100 pt, drawn largest first, with two million dots take 57 s, against 20 s. One million take 16 s, against 4 s.

With `--min-size 0.25`, five million 0.1 pt dots that are spread over the page take 1 s and 380 MB at 2400 dpi, or 3 s and 480 MB with `--drop-redundant` too. These cases cost more:
- **Marks that aren't well over the minimum** are held as specks are, since an enlarged mark can bury them without touching them. That's up to about 1.5 times the minimum for a circle, and 3 times for a triangle. With `--min-size 2.5`, the clouds at 2400 dpi take 1.5 s and 560 MB.
- **A huge minimum** makes every mark very large. With `--min-size 14400`, a million of those dots take 10 s and 900 MB.

## What's proved and what's tested

Marks are dropped in two stages. The first, called *sifting*, quickly drops most of the buried marks as the file is read. The second judges the rest exactly, reorders them, and makes the list that the PDF is written from. Each stage is proved by itself. **How the two are joined is only tested,** and so are reading the marks and options, the files' bytes and the report's counts. The proofs hold for every run that finishes. They don't say that it will, or how long it takes.

Two marks *overlap* if some point is inside both, at their sizes as written. A mark *covers* a pixel if it holds that pixel's center.

**Proved of sifting,** if it's given valid marks from front to back (src/sift/sieve.stet):
- It only drops a mark, or tells the second stage that it's hidden, if that mark overlaps one in front of it and shows in no pixel of the snapped figure.

That proof can't tell identical marks apart. If a mark is repeated, it's only tested that the right copy is kept.

**Proved of the second stage,** for the marks that sifting leaves, with or without the options (src/slim.stet):
- A mark that overlaps no other is kept.
- Kept marks that overlap, as written or as snapped, stay in their order.
- Dropping and reordering change no pixel of the snapped figure. Each pixel keeps its color, a bare one stays bare, and no mark is added. Without `--drop-redundant`, each pixel even keeps the same front mark.

The first and third take sifting's word for it that a mark is hidden. They also need reordering to lose no mark, which isn't proved but is checked on every run. If it lost one, the program would stop and write nothing.

**Proved of `--drop-redundant`** (src/thin/redundant.stet):
- Of the marks that would be kept without it, it picks just those that are needed or were found to overlap no other. A mark is *needed* if it's in front at a pixel of the page that the picked marks behind it leave bare or give another color.

It's only tested that a mark which was found to overlap no other really doesn't, and that the PDF has no marks but the picked ones.

**Proved of `--min-size`** (src/marks/grid.stet and src/slim.stet):
- Each mark is snapped just as if its size had been raised to the minimum in the input.
- No kept mark is smaller than one of the minimum size snaps to, and none of that size or more is snapped differently.

It's only tested that the minimum which is used is the one that you gave.

**Also proved:**
- Snapping moves a mark's center by at most half a pixel each way, and keeps its color and shape. Its size becomes the whole number of pixels that's nearest to its own size (or to the minimum, if that's larger), and at least one.
- The code that places a mark and finds the pixels that it covers is exact, for both the preview and the PDF. For small circles, part of that is shown by trying every case when the program is built.
- The test for overlap is exact, for every pair of shapes.
- The numbers that are worked out for a color in the PDF give the same color back.
- The check of a page's size fails just if it's over the limit, and no preview over the limit is ever drawn. The resolution that's worked out for the message is the highest that the page allows, and every lower one is allowed too.
- No file is written or removed unless checking the paths and reading the figure both succeeded. Checking the page's size is part of reading it.

**Only tested,** against slow, plain models on generated figures, some of them read in many parts at 600 to 2400 dpi:
- What joins the two stages: that the file's lines reach sifting as the right marks, from front to back, and that it passes on the ones that it keeps in their order, and no others. So the second stage's three rules are also tested from end to end.
- Hidden marks that overlap another *are* dropped, and "kept though hidden" is right. A program that kept every mark would pass the proofs.
- With `--drop-redundant`, the PDF has just the marks that the rule gives, and taking any one out changes a pixel or leaves it bare, unless that mark overlaps no other. The preview is the same, and the report's counts are right.
- With `--min-size`, the preview is that of the figure with its sizes raised, the PDF has just the marks that show or overlap no other, and "pixels changed" is counted against the sizes as written.
- The PDF's bytes draw the list that they're written from.
- The preview's colors show what the PDF draws. The count of changed pixels is exact, and sifting doesn't alter it.
- Each kind of mistake in a figure is noticed, and a number means the same however it's spelled.
- The page that's checked is the one on the figure's line, and a refusal comes before its marks are read, with the right message and exit code.
- An output that's also the input or the other output is refused, and so is an input that changes as it's read.
- An output on standard output has just the bytes of an ordinary file, and the report goes elsewhere (test/streams.py, on the built program).
- The fast paths change nothing: lines read with vectors or from the file's end give the same marks, dropping marks early gives the same files, and reordering on several cores gives the same order.

test/million.py also runs a million marks through the built program, paints the PDF with a reader of its own, and checks that a pipe and different numbers of cores give the same bytes, without an option, with `--drop-redundant` and with `--min-size`. test/star_field.py enlarges five million dots at 2400 dpi. test/thinning_is_quick.py and test/layered_plots.py check that `--drop-redundant` adds at most 10 s of the processor's time to bubbles, rings and fine dots in front of large marks, in fixed plots and in generated ones. The PDF hasn't been tried in a real viewer or printer.
