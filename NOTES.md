# Notes

## Open questions about the spec
- **Which cells score?** Taken as the grass that the herd can still walk to, with its own cell. A herder's cell doesn't score, nor does grass that's shut off from both the herd and the edge.
- **When has the herd escaped?** Taken as soon as it steps on an edge cell. A herder may stand on one.
- **Do rocks and water differ?** Only in looks. Neither the herd nor a herder can stand on them.
- **How small is a small map, and how many are a few?** Taken as 8 to 16 cells a side, and 3 to 8 herders. The herd stands on one cell.
- **How central is the herd?** Taken as a cell that lies at least partly in the middle third, both across and down, so columns C to F of 8. Keeping it wholly inside would change the puzzles of printed seeds.
- **How easy may the good score be?** Only its share of the best is limited, so the key's good pen has a single herder in about one puzzle in six, over all options. Asking for more would also change printed seeds.
- **Must the two pages be saved together?** Taken as no. Each file is saved whole, but if the puzzle's save fails, or two runs save to the same names at once, a key can be left beside another seed's puzzle. Their footers show it. The alternative is to save both or neither, which needs a journal file beside them.

## Rules that must always hold
1. With the herders where the key puts them, the herd has no route to the edge.
2. The key uses no more herders than the puzzle allows, and each stands on grass, away from the herd's cell.
3. Nobody can beat the best score.
4. Every score that's printed can be achieved exactly.
5. The key shades just the cells that the herd can walk to, on the same map as the puzzle.
6. The same seed and options always make the same puzzle, in later versions too.
7. If the command exits with 0, each page was written whole, to a place of its own.

## Other rules
- Just one placement gets the best score, and it takes every herder. At most half of them stand on the edge.
- The best pen covers at least a fifth of the map.
- Good is 30% to 60% of the best score, and better is 65% to 90%. Their pens may leave herders over, but need each one that they show.
- At least 60% of a map is grass, and with no herders the herd can reach all of it.
- If 10,000 maps in a row make no puzzle, the command says to try another seed, writes nothing and exits with 1.
- `--out` and `--key` replace a file that's there.
- The puzzle and its key can't go to the same file, pipe or device, even by a link or through standard output. That's refused with exit code 2. If they only meet through a link to a file that isn't there yet, the key is saved before the command is refused.
- The key is saved first. If that fails, the puzzle isn't printed or saved.
