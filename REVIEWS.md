# Reviews

Both bugs below have since been fixed, and the owner has chosen to keep the behavior behind each question.

## 2027-01-09, of 30c3917

This is a second look at the same code, where the review below didn't look. I found one more bug, which is also about time. I found no wrong answer and no panic. The bug and the questions in the review below are still open.

### Bug: `--drop-redundant` takes over a minute on fine dots in front of large marks

The input is a star cluster of five million 0.1 pt dots, on a sky that's shaded by 256 large squares.

    awk 'BEGIN {
      print "page 432 288"
      for (i = 0; i < 256; i++) printf "216 %.3f 432 #0000%02x square\n", 216 + 1.125 * i, 255 - i
      for (i = 0; i < 5000000; i++) {
        r = 15 * sqrt(-2 * log(1 - rand())); a = 6.2832 * rand()
        printf "%.4f %.4f 0.1 #ffffff\n", 216 + r * cos(a), 144 + r * sin(a)
      }
    }' > sky.txt
    slim sky.txt --dpi 2400 --out f.pdf --preview f.png --drop-redundant

**It should take about 2 s,** as it does with the 256 squares left out. README.md says that the option's cost depends on how many marks would be kept without it, and gives 4 to 7 s for ten million of them. Here that's 1.3 million, and the squares add only 256. With no dots, they take under 0.1 s.

**It took 65 to 110 s** in three runs. Without the option, it takes about 1 s at each of these resolutions.

| dpi | 600 | 1200 | 2400 | 4800 |
|-|-:|-:|-:|-:|
| With the option | 8 s | 18 s | 65 to 110 s | 35 s |

At 2400 dpi, one million dots take 32 s, and five million on just 16 shades take 7 s. Other backgrounds do it too. Five million 0.1 pt dots that are scattered along a gray band, which is a curve of 20,000 circles of 40 pt, take 67 s, against 0.7 s without the option.

Unlike the bug below, this needs only a few large marks, and none of the sky's is redundant. So try both inputs after a fix for either. The answer is right: the report and the PDF's marks match my model, and the preview is the same as without the option.

### For the owner to decide

**A huge page with many marks needs far more than the 2 GB that README.md gives for the largest page.** That figure is for a single mark. At 2400 dpi, a million 12 pt dots in random colors on that page take 9.5 GB and 40 s, and give a 3 GB preview. Ten million 1 pt dots in random colors on a 48 by 36 inch poster take 5 GB. Both runs finished here, but a smaller machine would run out of memory, and the limit on pixels lets them through. Should there be a way to get the PDF without the preview? `--preview /dev/null` is the nearest that there is.

### What I tried

- **About 1,200 generated figures on very wide or very tall pages,** up to 1,920,000 pixels long, against a new model. Each had one to three layers of up to 600,000 marks, with and without each option, on 1 to 64 cores. The report, the preview's pixels, the PDF's marks and their order at each pixel all agreed.
- **A processor without AVX-512.** About 100 of those figures gave the same bytes under valgrind, which has none.
- **About 200 timed plots with layers of different sizes,** with three million or eight million marks in the main layer, on pages up to a poster and at up to 9600 dpi. The 147 smaller ones ran with `--drop-redundant` too. None took over 13 s. I made the bug's input by hand.
- **Other slow cases, by hand:** large marks across the page's edges, on a ring and in strips, and millions of lone specks beside a thick diagonal line or a pile of mixed shapes. None took over 14 s.
- **A 4.7 GB file** of the same marks 85 times over gives the same files as one copy does, and a mistake on its last line gets the right number.
- **Paths and options:** `--out` as `-`, as the input with `/` or `/.` after it, or as a descriptor that wasn't opened; names that are very long or not UTF-8; a limit on file size; and UTF-16 input. Each worked or was refused, and the input was left alone. An interrupt at eight moments of a run left whole outputs, and no stray file.

## 2027-01-09, of 2f98944

I found one bug, which is about time. I found no wrong answer and no panic.

### Bug: `--drop-redundant` takes minutes on bubbles that are drawn largest first

The input is a strip plot in one color, with five categories and a size for each mark. The largest are at the back, as is usual for bubbles.

    awk 'BEGIN {
      n = 1000000; print "page 432 288"
      for (i = 0; i < n; i++)
        printf "%d %.4f %.4f #1f77b4\n", 72 * (1 + i % 5), 44 + 200 * rand(), 60 * (1.01 - i / n)
    }' > strip.txt
    slim strip.txt --dpi 2400 --out f.pdf --preview f.png --drop-redundant

**It should take seconds.** It's a sorted plot with long runs of one color, which is what README.md recommends the option for. README.md says that the cost depends on how many marks would be kept without the option, and gives 4 to 7 s for ten million of them. Here there are under a million.

**It took 144 s,** against 0.5 s without the option. Twice the marks take about four times as long:

| n | Without the option | With it |
|-:|-:|-:|
| 125,000 | 0.2 s | 2.3 s |
| 250,000 | 0.2 s | 8.9 s |
| 500,000 | 0.3 s | 43 s |
| 1,000,000 | 0.5 s | 144 s |

The million take 15 s at 1200 dpi, and 0.8 s at 600. Two million with 40 in place of 60 take 135 s at 2400 dpi, and I stopped them after nine minutes at 4800 (0.6 s and 1.2 s without the option). With 4 pt of random jitter in x, those two million take only 0.4 s at 2400 dpi. Just 20,000 circles on one center, shrinking from 280 pt through 256 shades, take 39 s at 2400 dpi, against 4.4 s.

The files seem right. In the table's runs the preview is the same with the option as without, and a smaller plot of this kind matches my model.

### For the owner to decide

README.md or NOTES.md names each of these, so I don't count them as bugs. Each could hurt a user.

1. **A cropped plot stays heavy.** Of two million 3 pt dots, nearly all off the page, 4,500 show at 2400 dpi. The PDF has 1.27 million and is 9 MB, since a mark that overlaps no other is kept. Should that rule cover marks that are wholly off the page?
2. **`--min-size` keeps every buried dot that touched no other** (the open question in NOTES.md). A lattice of 250,000 dots of 0.1 pt keeps them all with `--min-size 3 --drop-redundant`, though it prints as one black patch. Of five million 0.001 pt dots in a band, that minimum hides 3.7 million that are still written.
3. **Many sizes make the PDF far larger than its input.** At 2400 dpi, a 54 KB chart of 2,000 bubbles gives 2.5 MB, and the 20,000 circles above give 240 MB. The report doesn't give the PDF's size, so nothing warns of it.
4. **`cat plot | slim - --out plot …` replaces the author's marks** with the PDF, and succeeds.
5. **A tight pile of large marks is slow.** A million 100 pt circles on nearly one spot take 12 s at 2400 dpi, to keep 16.
6. **The PDF has never been opened in a real viewer or printer,** and I had none either. That dropping marks changes no printed pixel relies on the printer filling just the pixels inside each stepped outline.

### What I tried

- **About 11,000 generated figures, against a model written for this review.** It checks the report, the preview's pixels, which marks the PDF has, and their order at each pixel. The figures had all four shapes, sorted and shuffled marks, lattices of marks that just touch, repeats, specks beside larger marks, oddly spelled numbers, CRLF, 1 to 9600 dpi and 1 to 7 cores, with and without each option. About 500 were large, mostly 100,000 to 400,000 marks, and gave the same bytes from a pipe. All agreed, apart from three on which my model ran out of time.
- **About 1,500 timed runs of a million marks with `--drop-redundant`,** half with `--min-size` too, on many kinds of plot. None failed. The slowest led to the bug above.
- **The limits:** square, wide and tall pages with just the most pixels allowed (16 to 18 s and 2 GB), the smallest page, and the edges of `--dpi` and `--min-size`.
- **Input:** a file cut short, given twice, with a 300 MB line, or with mistakes in two parts; one that's truncated, added to, replaced or removed during the run; standard input that's partly read; and slim's own PDF. A file that's cut just after a mark's color is still valid, so it's read without a warning.
- **Output:** hard links, standard streams under several names, closed and full streams, and missing folders. A pipe other than a standard stream, as in `--out >(gzip > f.gz)`, is refused with a clear message.
