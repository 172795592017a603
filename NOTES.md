# Notes

## Open questions about the spec
None.

## Rules that must always hold
1. With the herders where the key or the text puts them, the herd has no route to the edge.
2. They are no more than the puzzle allows, and each stands on grass, away from the herd's cell.
3. On any map, nobody can beat the best score, and the count of pens that tie for it is exact.
4. Every score that's printed is achieved exactly by the pen shown, on the map as drawn.
5. The key shades just the cells that the herd can walk to, on the same map as the puzzle.
6. The same seed and options always make the same pages, byte for byte, in later versions too.
7. A run saves all of its pages or none, and never changes the file that `--map` names, within the limits in README.md.
   - If it exits with 0, each page was written whole, to a place of its own. `--out` and `--key` replace a file that's there.
   - If the puzzle can't be saved or printed, or its reader has gone, or the key can't be written, both files are left as they were, and there's no new file.
   - If the key can't be written, the puzzle isn't printed either. So a key that goes to standard output, a pipe, a device or a descriptor is sent before the puzzle.
   - The puzzle and its key can't go to the same file, pipe or device, even by a link or through standard output. That's refused with exit code 2, and no new file is left.
   - An output that leads to the map's file is refused with exit code 2, before anything is written. If standard error leads there, the command exits with 2 and says nothing. But no map is known for `--help`, or when the options can't be read, so that text goes wherever the shell sends it.
8. With `--round`, a good or better medal takes the nearest multiple of 5 in its range that has a pen, however far off. That pen keeps to the allowed herders, and needs each one that it shows. If there's no such multiple, or its score is one already, the medal keeps its score and its pen. Rounding never changes the map, the allowed herders, the best pen, its count of ties, or which medals there are.
9. For an editor's own map, a puzzle and its key have the same footer, and changing any one cell changes it.
10. Whatever the map's file is called, the footer's second line is wholly on the page.

## Other rules

### On every map
- Rocks and water differ only in looks.
- The good and better medals' ranges include their ends. Their pens may leave herders over, even all but one.
- A medal's pen, rounded or not, is the same on every run.
- If a map is refused, or a seed makes no puzzle, nothing is written.

### On a seed's map
- The herd's cell lies at least partly in the middle third, both across and down, so columns C to F of 8.
- When it gives up on a seed, the command says to try another.

### On an editor's own map
- Ignored lines may be anywhere, and count toward `line N`. A tab isn't a space, and `herders` takes just one space before its number. A bad `herders` line is refused even if `--herders` is given.
- Apart from one at the very start, a UTF-8 byte order mark is a stray character like any other, so it's refused unless its line is ignored.
- If the rows differ in length, the one at fault is the first that differs from most.
- A footer shows each character of the file's name that can't be printed as U+FFFD.
- The best pen may leave herders over.
- Pens tie if they're different sets of cells with the best score. The one that's shown takes the fewest herders, and of those, its herders come first in reading order.
- If the allowed herders can't close a pen, the refusal gives the fewest that could.
