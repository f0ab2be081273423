# Reviews

## 2027-01-09, of 2f98944

I found one bug, which is about time. I found no wrong answer and no panic.

### Bug: `--drop-redundant` takes minutes on bubbles that are drawn largest first

The input is a strip plot in one color, with five categories and a size for each mark. The largest are at the back, as is usual for bubbles.

    awk 'BEGIN {
      n = 1000000; print "page 432 288"
      for (i = 0; i < n; i++)
        printf "%d %.4f %.4f #1f77b4\n", 72 * (1 + i % 5), 44 + 200 * rand(), 60 * (1.01 - i / n)
    }' > strip.txt
    slim strip.txt --dpi 2400 --out f.pdf --preview f.png --drop-redundant

**It should take seconds.** It's a sorted plot with long runs of one color, which is what README.md recommends the option for. README.md says that the cost depends on how many marks would be kept without the option, and gives 4 to 7 s for ten million of them. Here there are under a million.

**It took 144 s,** against 0.5 s without the option. Twice the marks take about four times as long:

| n | Without the option | With it |
|-:|-:|-:|
| 125,000 | 0.2 s | 2.3 s |
| 250,000 | 0.2 s | 8.9 s |
| 500,000 | 0.3 s | 43 s |
| 1,000,000 | 0.5 s | 144 s |

The million take 15 s at 1200 dpi, and 0.8 s at 600. Two million with 40 in place of 60 take 135 s at 2400 dpi, and I stopped them after nine minutes at 4800 (0.6 s and 1.2 s without the option). With 4 pt of random jitter in x, those two million take only 0.4 s at 2400 dpi. Just 20,000 circles on one center, shrinking from 280 pt through 256 shades, take 39 s at 2400 dpi, against 4.4 s.

The files seem right. In the table's runs the preview is the same with the option as without, and a smaller plot of this kind matches my model.

### For the owner to decide

README.md or NOTES.md names each of these, so I don't count them as bugs. Each could hurt a user.

1. **A cropped plot stays heavy.** Of two million 3 pt dots, nearly all off the page, 4,500 show at 2400 dpi. The PDF has 1.27 million and is 9 MB, since a mark that overlaps no other is kept. Should that rule cover marks that are wholly off the page?
2. **`--min-size` keeps every buried dot that touched no other** (the open question in NOTES.md). A lattice of 250,000 dots of 0.1 pt keeps them all with `--min-size 3 --drop-redundant`, though it prints as one black patch. Of five million 0.001 pt dots in a band, that minimum hides 3.7 million that are still written.
3. **Many sizes make the PDF far larger than its input.** At 2400 dpi, a 54 KB chart of 2,000 bubbles gives 2.5 MB, and the 20,000 circles above give 240 MB. The report doesn't give the PDF's size, so nothing warns of it.
4. **`cat plot | slim - --out plot …` replaces the author's marks** with the PDF, and succeeds.
5. **A tight pile of large marks is slow.** A million 100 pt circles on nearly one spot take 12 s at 2400 dpi, to keep 16.
6. **The PDF has never been opened in a real viewer or printer,** and I had none either. That dropping marks changes no printed pixel relies on the printer filling just the pixels inside each stepped outline.

### What I tried

- **About 11,000 generated figures, against a model written for this review.** It checks the report, the preview's pixels, which marks the PDF has, and their order at each pixel. The figures had all four shapes, sorted and shuffled marks, lattices of marks that just touch, repeats, specks beside larger marks, oddly spelled numbers, CRLF, 1 to 9600 dpi and 1 to 7 cores, with and without each option. About 500 were large, mostly 100,000 to 400,000 marks, and gave the same bytes from a pipe. All agreed, apart from three on which my model ran out of time.
- **About 1,500 timed runs of a million marks with `--drop-redundant`,** half with `--min-size` too, on many kinds of plot. None failed. The slowest led to the bug above.
- **The limits:** square, wide and tall pages with just the most pixels allowed (16 to 18 s and 2 GB), the smallest page, and the edges of `--dpi` and `--min-size`.
- **Input:** a file cut short, given twice, with a 300 MB line, or with mistakes in two parts; one that's truncated, added to, replaced or removed during the run; standard input that's partly read; and slim's own PDF. A file that's cut just after a mark's color is still valid, so it's read without a warning.
- **Output:** hard links, standard streams under several names, closed and full streams, and missing folders. A pipe other than a standard stream, as in `--out >(gzip > f.gz)`, is refused with a clear message.
