# Notes

## Open questions
None.

## Rules that must always hold
A mark *as drawn* has the place and size that its author wrote, even with `--min-size`.

1. A mark that overlaps no other as drawn is never dropped, however small it is, and even if it's off the page.
2. Surviving marks that overlap, as drawn or as snapped, keep their front-to-back order, even if they have the same color.
3. Removing hidden marks changes no pixel of the snapped figure at the print resolution.
4. Snapping moves a mark's center by at most half a pixel each way, and never shrinks it to nothing.
5. The preview shows just what the PDF draws, pixel for pixel. The count of changed pixels is exact, against the figure as drawn at the same resolution.
6. A figure is refused, with every file left as it was, if it has a mistake or its page has more than 230,400,000,000 pixels. No other page is refused for its size. The page is checked before the marks, and the message for a mistake gives its line's number.
7. An output holds its PDF or its PNG, and nothing else.
8. `--drop-redundant` changes no pixel's color, no bare pixel, and neither "kept though hidden" nor "pixels changed". Each mark that it keeps either overlaps no other or is needed: taking it alone out of the PDF would change a pixel or leave one bare.
9. `--min-size P` snaps each mark just as if the sizes under P had been raised to P in the input, and the preview has just the pixels that it would then have.

## Other rules
- A number may have a sign and an exponent. However it's spelled, it's read to the nearest 0.0001 point, with a tie going away from 0, and overlap is judged exactly on that. A size that rounds to 0 is a mistake.
- A value of `--min-size` with blanks around it is a wrong option.
- Marks that only touch don't overlap.
- A pixel takes the color of the front mark that holds its center. There's no anti-aliasing. For the count, the figure as drawn is placed to 1/256 of a pixel, so a speck that misses every center prints nothing there.
- When snapping is a tie, a mark moves right or up, and its size rounds up.
- The page is rounded up to whole pixels at its top and right. A mark that's wholly off it counts as hidden.
- The PDF has no background, and the preview's is white.
- `--drop-redundant` never brings back a hidden mark, and only looks at pixels of the page. A mark that's kept though hidden counts among those kept so far, and overlapping a mark that was dropped counts as overlapping.
- With `--drop-redundant`, bubbles drawn largest first and fine dots in front of large marks have to take seconds, and twice the marks about twice as long. README.md has to name any kind of plot that's known to take over a minute.
- The same input and options always give the same files, on any number of cores.
- An input file whose size or modification time changes while it's being read is refused, with exit code 2.
- An output may not be the other output or the input, even one that's given as `< plot`. The file behind a pipe can't be known.
- Each output is replaced whole or not at all, the preview first, so a failed write can leave a new preview beside an old figure. The exception is standard output, when it's a pipe or a device, or is named by a link such as /dev/stdout. That's written in order, so `--out /dev/stdout >> file` adds the PDF to what the file holds. A link outside /dev to such a file is refused with exit code 3, unless the file is empty.
- The report is still shown if standard error is an output and a terminal. One that can't be written gives exit code 3, on either stream. The message of a run that fails always goes to standard error.
