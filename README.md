# Dense Plot Slimmer

A scatter plot with millions of marks can make a page proof take minutes to open. `slim` shrinks such a plot for printing. It drops the marks that are buried at your print resolution, snaps the rest to the printer's pixels, and reorders those that don't overlap so that they compress well. It writes a PDF to place in the page and a PNG preview, and it counts the pixels that changed.

## The input

A figure is a text file like this one:

    # The page comes first, and then the marks from back to front.
    page 432 288
    100 50.25 3 #1f77b4
    101.5 51 2.5 #ff7f0e diamond

Each mark is a line `X Y SIZE #RRGGBB [SHAPE]`, with spaces or tabs between the fields. Lengths are in points (1/72 inch), from the page's lower left corner. The shape is `circle` (the default), `square`, `diamond` or `triangle`, and it fits a square box whose center is at X and Y and whose side is SIZE. Pages and marks can be up to 14,400 points across, and coordinates run from -100,000 to 100,000.

## Try it

Build the program, from the project's top folder:

    stet build -o tmp/slim
    cd tmp

Then make a plot of a million dots, and slim it:

    awk 'function draw() { seed = seed * 16807 % 2147483647; return seed % 5000 }
    function around(center) { return (100 * center + draw() + draw() + draw() - 7500) / 100 }
    BEGIN {
      seed = 1; split("#1f77b4 #ff7f0e #2ca02c", colors)
      print "page 432 288"
      for (i = 0; i < 1000000; i++) {
        k = i % 3; x = around(126 + 90 * k); y = around(120 + 50 * (k % 2))
        print x, y, 3, colors[k + 1]
      }
    }' > plot.txt
    ./slim plot.txt --dpi 600 --out plot.pdf --preview plot.png

That turns 24 MB of marks into a PDF of 71 KB, and prints this report:

    marks read: 1000000
    marks dropped: 976759
    marks kept: 23241
    kept though hidden: 0
    pixels changed: 10133 of 8640000

A mark that overlaps no other is called *lone*, and is never dropped. "Kept though hidden" counts the lone marks that show nowhere, such as one that's off the page, or a speck that snaps to the same pixel as its neighbor. "Pixels changed" compares the result with the original, both drawn at that resolution on white. Every such change comes from snapping.

Place the PDF at its own size. Its marks follow the edges of the printer's pixels, so they look stepped if you zoom in. Each size of mark has its own outline, so a small plot with many sizes can give a PDF that's larger than its input.

## Running it

`--dpi` is a whole number from 1 to 9600, and the file `-` is standard input. A page may have up to 230,400,000,000 pixels, which is the largest page at 2400 dpi. One with more is refused as soon as its line is read, and the message gives the highest `--dpi` that it allows.

The exit code is 1 for a mistake in the figure. It's 2 for a wrong option, a page with too many pixels or an input that can't be read, and 3 if an output can't be written.

If an output is the same file or pipe as standard output, as with `--out /dev/stdout`, the report goes to standard error instead. /dev/null doesn't count. If standard error is an output too, the report is left out.

### `--min-size`, for dots that are too fine to print

A press may lose dots under about a quarter of a point. With `--min-size 0.25`, each smaller mark is snapped as if it had that size, with its own center, color and shape. The value is spelled, rounded and limited as a mark's size is.

The enlarged marks' pixels decide which marks are hidden or redundant. The sizes as written still decide which are lone, so a field of dots that don't touch keeps them all. "Pixels changed" goes by the sizes as written too, so it includes what the enlarging changed.

### `--drop-redundant`, for plots that are sorted along an axis

In a sorted plot each mark shows a sliver, so it's kept, though the sliver lies on the same color. `--drop-redundant` drops those marks too, and the PDF still paints just the same pixels. The report gains the line "dropped though visible", which counts them, and "marks dropped" includes them.

It takes the marks that would be kept, from back to front. One is *redundant* if it isn't lone, and the marks kept so far already paint exactly its color wherever it's in front. Bare paper has no color, so a white mark on nothing stays.

A sorted plot with long runs of one color may keep only a hundredth as many marks. A shuffled plot loses about a third more, and one with many colors loses hardly any.

## Time and memory

These times are all from one machine with four cores and AVX-512, for a 6 by 4 inch page at 2400 dpi. Each plot has 20 million marks, and slow/five_plots.py makes and times them.

| Plot | PDF, time and memory | With `--drop-redundant` |
|-|-|-|
| Three clouds of 3 pt dots, shuffled | 186 KB, 0.1 s, 21 MB | 126 KB, 0.1 s, 21 MB |
| Twenty clusters of 0.5 pt dots | 2,868 KB, 0.2 s, 88 MB | 1,981 KB, 0.7 s, 159 MB |
| A Manhattan plot of 2.5 pt dots | 5,709 KB, 0.3 s, 118 MB | 91 KB, 0.7 s, 247 MB |

Plots in which millions of marks show take a few seconds, and a tight pile of a million 100 pt circles takes ten.

**Two kinds of plot can take a minute or more** with `--drop-redundant`:
- One has large marks that are drawn in among tens of millions of shuffled fine dots, and not behind them all. Forty million 0.1 pt dots with 2,500 circles of 200 pt among them have taken that long, and 3 GB.
- The other has millions of large marks in many colors that stand on one line, with fine dots along it. Ten million of up to 100 pt with two million dots have taken that long.

**Memory grows with the preview.** A run needs about three times the size of the PNG, which grows with the page's pixels and with the edges between colors. At 2400 dpi, one mark on the largest page takes 2 GB, and a million 12 pt dots in random colors on it take 10 GB. Ten million 1 pt dots in random colors on a 48 by 36 inch poster take 5 GB. A lower `--dpi` saves that memory, but `--preview /dev/null` doesn't, since the preview is still made.

**Memory also grows with the marks that are held.** A file is read from its end, where the front marks are, so most buried marks are never stored. These cases hold more:
- A single lone speck that's hidden can make the program read the figure again and hold every mark, to be sure that the speck overlaps none. That can happen with or without the options, and the clouds then take 500 MB. With `--drop-redundant`, a lone speck that snaps onto its own color can do the same.
- A pipe has to be read from its start, so all its marks are held, and the clouds take 360 MB. `< plot.txt` is as good as naming the file.
- Specks under about four pixels and marks off the page are held until it's known whether they're lone. So are marks under about 1.5 times the `--min-size`, or 3 times for a triangle. Five million fine dots take about 400 MB.
- `--drop-redundant` adds 30 to 200 bytes for each mark that would be kept without it, or more for a large one. Ten million such marks take up to 1.7 GB.

## What's proved and what's tested

Marks are dropped in two stages. The first, called *sifting*, quickly drops most of the buried marks as the file is read. The second judges the rest exactly, reorders them, and makes the list that the PDF is written from. Each stage is proved by itself, and **how the two are joined is only tested.** The proofs hold for every run that finishes, and don't say how long it takes.

### What's proved

Sifting, if it's given valid marks from front to back, only drops a mark or calls it hidden if it overlaps one in front and shows in no pixel of the snapped figure. That proof can't tell identical marks apart, so it's only tested that the right copy is kept.

The second stage keeps three rules for the marks that sifting leaves, with or without the options:
1. A lone mark is kept.
2. Kept marks that overlap, as written or as snapped, stay in their order.
3. Dropping and reordering change no pixel of the snapped figure, and add no mark. Each pixel keeps its color, and a bare one stays bare. Without `--drop-redundant`, each even keeps the same front mark.

The first and third take sifting's word for it that a mark is hidden. They also need reordering to lose no mark, which isn't proved but is checked on every run.

These are proved too:
- `--drop-redundant` picks just the marks that the rule above gives, once it's been told which are lone. It's only tested that those really are lone, and that the PDF has no marks but the picked ones.
- With `--min-size`, each mark is snapped just as if its size had been raised to the minimum in the input. It's only tested that the minimum which is used is the one that you gave.
- Snapping moves a mark's center by at most half a pixel each way, and keeps its color and shape. Its size becomes the nearest whole number of pixels, and at least one.
- The code that finds a mark's pixels is exact, and so is the test of whether two marks overlap. The numbers that are worked out for a color in the PDF give the same color back.
- The check of a page's size fails just if it's over the limit, no preview over the limit is drawn, and the resolution that's worked out for the message is the highest that the page allows.
- No file is written or removed unless checking the paths and reading the figure both succeeded.

### What's only tested

Most of these are tested against slow, plain models on generated figures, and the rest on the built program:
- The two stages are joined rightly, which includes knowing when to read the figure again. So the three rules are also tested from end to end.
- Hidden marks that overlap another *are* dropped. A program that kept every mark would pass the proofs.
- The PDF's bytes draw the list that they're written from, the preview shows what the PDF draws, and the report's counts are right.
- Marks and options are read rightly, and each kind of mistake gets its message and exit code. An output that would overwrite the input is refused, and so is an input that changes as it's read.
- The files are the same from a pipe, on standard output and on any number of cores.
- `--drop-redundant` adds at most 10 s of the processor's time to plots of bubbles, rings and fine dots in front of large marks.

The PDF hasn't been tried in a real viewer or printer.

## Working on it

Start with src/slim.stet, which runs the stages and says which folder has each. NOTES.md has the rules that a change has to keep. To check a change, run `stet prove --thorough` and then `stet test --thorough --scripts`. Without `--thorough`, the scripts get a slower build and may run out of time. The scripts in slow/ are run by hand.
