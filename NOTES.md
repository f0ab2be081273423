# Notes

## Open questions
None.

## Rules that must always hold
1. A mark that overlaps no other as drawn is never dropped, however small it is, and even if it's off the page.
2. Surviving marks that overlap, as drawn or as snapped, keep their front-to-back order.
3. Removing hidden marks changes no pixel of the snapped figure at the print resolution.
4. Snapping moves a mark's center by at most half a pixel each way, and never shrinks it to nothing.
5. The preview shows just what the compact figure draws, and the count of changed pixels is exact. It's counted against the author's unsnapped figure, at the same resolution.
6. A figure with a mistake in it is refused, and no file is written. The message gives the line's number, unless rule 7 has already refused the page.
7. A page of more than 230,400,000,000 pixels is refused, with every file left as it was, and no other page is refused for its size.
8. An output holds its PDF or its PNG, and nothing else.
9. With `--drop-redundant`, the PDF paints the same pixels in the same colors as without it, and leaves the same pixels bare. The preview, "kept though hidden" and "pixels changed" are the same too.
10. With `--drop-redundant`, every kept mark either overlaps no other or is needed: taking it alone out of the PDF would change a pixel or leave one bare.
11. With `--min-size P`, no mark in the PDF is smaller than a mark of size P snaps to, and none of size P or more is snapped differently.
12. With `--min-size P`, the preview has just the pixels that it would have if the smaller sizes had been raised to P in the input.

## Other rules
- The compact figure is a PDF. Even its large marks have stepped outlines, since exact pixels matter more than the size of a small plot.
- A number may have a sign and an exponent. However it's spelled, it's read to the nearest 0.0001 point, with a tie going away from 0, and overlap is judged exactly on that. A size that rounds to 0 is a mistake.
- Marks that only touch don't overlap.
- A pixel takes the color of the front mark that holds its center. There's no anti-aliasing. For the count, the unsnapped figure is placed to 1/256 of a pixel, so a speck that misses every center prints nothing there.
- When snapping is a tie, a mark moves right or up, and its size rounds up.
- `--min-size P` is part of snapping: a mark under P is snapped as if its size were P. "As drawn" and "unsnapped" still mean the sizes as written. So those decide whether a mark overlaps no other, also for `--drop-redundant`, and the enlarged marks' pixels decide what's hidden or redundant.
- With `--drop-redundant`, bubbles drawn largest first and fine dots in front of large marks have to take seconds, and twice the marks about twice as long. README.md has to name any kind of plot that's known to take over a minute.
- A value of `--min-size` with blanks around it is a wrong option.
- The page is rounded up to whole pixels, at its top and right.
- A page with too many pixels is refused as soon as its line has been read, without waiting for the marks. The preview is never scaled down.
- A mark that's wholly off the page counts as hidden.
- `--drop-redundant` takes the marks that would be kept without it from back to front, and never brings back a hidden one. It drops each that overlaps another mark of the input, kept or not, if the marks kept so far paint exactly its color at every pixel of the page where it's in front.
- For that, bare paper has no color, so a white mark on nothing stays. A mark that's kept though hidden counts among those kept so far.
- Marks that overlap keep their order even if they have the same color.
- The PDF has no background, and the preview's is white.
- The same input and resolution always give the same files, on any number of cores.
- An input file whose size or modification time changes while it's being read is refused, with exit code 2.
- An output may not be the other output or the input, even one that's given as `< plot`. The file behind a pipe can't be known.
- Each output is replaced whole or not at all, the preview first, so a failed write can leave a new preview beside an old figure. The exception is standard output, when it's a pipe or a device, or is named by a link such as /dev/stdout. That's written in order.
- So `--out /dev/stdout >> file` adds the PDF to what the file holds, and erases nothing. A link outside /dev to such a file is refused with exit code 3, unless the file is empty.
- If the report would go to standard error, and that's an output too (as after `2>&1`), it's left out, except on a terminal. The message of a run that fails always goes to standard error.
- A report that can't be written gives exit code 3, on either stream.
