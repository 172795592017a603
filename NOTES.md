# Notes

## Open questions about the spec
None.

## Rules that must always hold
1. With the herders where the key or the text puts them, the herd has no route to the edge.
2. They are no more than the puzzle allows, and each stands on grass, away from the herd's cell.
3. On any map, nobody can beat the best score, and the count of pens that tie for it is exact.
4. Every score that's printed is achieved exactly by the pen shown, on the map as drawn.
5. The key shades just the cells that the herd can walk to, on the same map as the puzzle.
6. The same seed and options always make the same pages, byte for byte, in later versions too.
7. If the command exits with 0, each page was written whole, to a place of its own.
8. The file that `--map` names is never changed. A file whose text is piped in isn't covered.
9. `--round` never changes the map, the allowed herders, the best pen, its count of ties, or which medals there are.
10. Without `--round`, every page and text is as it was before that option, byte for byte, but for the footer of an editor's own map.
11. A run that can't save one of its two files leaves both as they were, and no new file, within the limits in README.md.
12. For an editor's own map, a puzzle and its key have the same footer, and changing any one cell changes it.
13. Whatever the map's file is called, the footer's second line is wholly on the page.
14. With `--round`, a good or better medal takes the nearest multiple of 5 in its range that has a pen, however far off, or else keeps its score.

## Other rules

### On every map
- A pen scores the grass that the herd can still walk to, with its own cell. A herder's cell doesn't score, nor does grass that's shut off from both the herd and the edge.
- The herd has escaped as soon as it steps on an edge cell. A herder may stand on one.
- Rocks and water differ only in looks. Neither the herd nor a herder can stand on them.
- A map has 8 to 16 cells a side, and 3 to 8 herders. The herd stands on one cell.
- Good is 30% to 60% of the best score, and better is 65% to 90%, ends included. Their pens may leave herders over, even all but one, but need each one that they show.

### On a seed's map
- There are always three medals.
- Just one placement gets the best score, and it takes every herder. At most half of them stand on the edge.
- The best pen covers at least a fifth of the map.
- At least 60% of the map is grass, and with no herders the herd can reach all of it.
- The herd's cell lies at least partly in the middle third, both across and down, so columns C to F of 8.
- If 10,000 maps in a row make no puzzle, the command says to try another seed, writes nothing and exits with 1.

### On an editor's own map
- The map is used exactly as drawn, and is answered within 10 seconds.
- Ignored lines may be anywhere, and count toward `line N`. A tab isn't a space, and `herders` takes just one space before its number. A bad `herders` line is refused even if `--herders` is given.
- One UTF-8 byte order mark at the very start of the file is ignored. Anywhere else it's a stray character like any other, so it's refused unless its line is ignored.
- If the rows differ in length, the one at fault is the first that differs from most.
- A footer shows each character of the file's name that can't be printed as U+FFFD.
- The best pen may leave herders over. The puzzle still offers all that are allowed.
- Pens tie if they're different sets of cells with the best score. The one that's shown takes the fewest herders, and of those, its herders come first in reading order.
- A medal is left out only if the map has no pen for it. Otherwise its pen is the same on every run.
- A seed's text, given back unchanged, gives the same text.
- If the herd is shut in with no herders, or the allowed herders can't close a pen, the command writes nothing and exits with 1. In the second case it gives the fewest that could.

### With `--round`
- A rounded medal's pen keeps to the allowed herders, needs each one that it shows, and is the same on every run.
- A medal keeps its score and its pen if no multiple in its range has such a pen, or its score is one already.
- Both footers end with ` · rounded`, even if no score changed.
- A rounded text, given back to `--map` with `--round`, gives the same text.

### Saving
- `--out` and `--key` replace a file that's there.
- The puzzle and its key can't go to the same file, pipe or device, even by a link or through standard output. That's refused with exit code 2, and no file is left.
- No output can go to the map's file either. That's refused with exit code 2, before anything is written.
- If standard error leads to the map's file, the command exits with 2 and says nothing. But no map is known for `--help`, or when the options can't be read, so that text goes wherever the shell sends it.
- If the key can't be written, the puzzle isn't printed or saved.
- The key's file is also left as it was if the puzzle can't be printed, or its reader has gone.
- A key that goes to standard output, a pipe, a device or a descriptor is sent before the puzzle.
