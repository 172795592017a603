# Reviews

## 2027-01-08, at a16dcb0, after `--round`

**No bug found.**

### What was tried
- **The scores.** A separate solver listed every pen that needs each of its herders, on about 133,000 drawn maps and 2,700 seeds, from 8 by 8 to 16 by 16, with 3 to 8 herders. The maps had scattered rocks, rooms inside rooms, rings, tunnels and diagonal walls, and a quarter had to be refused. It agreed on each refusal, best pen, count of ties, missing medal and rounded score. It gave up on 95 more. Every pen shown was replayed, and each seed's text, given back as a map, gave the seed's answers with and without `--round`.
- **Old pages.** Without `--round`, 400 seeds and maps gave the same pages and text as the build from before that ticket, byte for byte. With it, their pages were read back, and matched the text in ground, herders, shading and scores. Nine pages were looked at in a browser.
- **The 10 seconds.** Four searches bred slow maps for 18 minutes each. The slowest map takes 1 second with `--round`.
- **Files and options.** Byte order marks (doubled, alone and late), UTF-16, bare CRs, a map twice in one file, 50 million blank lines, a slow pipe, named pipes, the program piped into itself, linked folders, a full or closed output, and numbers just out of range.

### For the owner to decide
None of these breaks a rule as NOTES.md gives it, but each could hurt a user. NOTES.md or README.md already names the first three.

1. **A page marked "rounded" can show scores that aren't fives, or that moved a long way.** `--seed 2 --herders 3 --round` keeps 19 and 23. The ticket's rule gives 15 and 25, but no pen that needs each herder has those scores. `--seed 88 --herders 4 --round` takes good from 17 down to 10. Of seeds 1 to 200 at the usual size, 56 keep an unrounded medal with 3 herders, 21 with 4, 7 with 5, 6 with 6, and none with more. This is the open question in NOTES.md. A later change would change the pages, so settle it before a book is printed.
2. **A key can be left beside another puzzle.** After `--seed 7 -o a.svg -k k.svg`, the mistyped `--seed 8 -o no/a.svg -k k.svg` fails, but has already replaced seed 7's key. When a plain and a rounded run saved to the same names at once, both exited with 0, and 45 of 200 tries left a mixed pair. The footers do show it.
3. **The shell can still spoil a map's file.** `--map m.txt --text > m.txt` is refused, but the map is gone by then. `--map m.txt --herders 9 >> m.txt 2>&1` adds the complaint to the map.
4. **A map's file that's cut short at the end of a row can pass as a smaller map.** The first 8 lines of seed 7's text make a puzzle whose best is 15, where the whole map's is 32. There's no warning, since the `herders` line is optional.
5. **A very long file name pushes the footer off the page.** One of 106 characters just fits. With one of 144, `5 herders · rounded` is in the SVG but can't be seen, so the printed page doesn't say how to make its key.

## 2027-01-08, at c911285, a second look

**No bug found.**

### What was tried
- **Every score, from every side.** A caller that isn't committed asked the search for lesser pens for each score from 1 to the best, on 3,831 maps, each turned and mirrored all 8 ways. They had spirals, hooks, mazes and checkered rocks, often with the herd next to the edge. The 8 views always gave the same scores. On 2,133 maps, those were just the scores that a separate solver listed. The rest had too many pens to list, but no pen that it sampled had a score that was missed. On two views of each map, the real program agreed with those scores on which medals there are and how they round, and gave both the same count of ties.
- **Slips in a map's file.** 10,000 copies of a text had characters or lines added, dropped, doubled or moved. Each was read or refused as NOTES.md says. A map that was replaced during 2,000 runs gave one whole map's answer, or was refused as empty.
- **Saving under stress.** 600 runs were sent a signal at a random moment, and others had a write, sync or rename fail. No page was left half written, and exit code 0 always meant that both were saved. Also tried: a limit on file size, a small non-blocking pipe, a terminal, and 46 mistyped or odd command lines.
- **Many seeds.** Seeds 0 to 3,999 repeat no map, at the usual size or the smallest. 3,416 random 64-bit seeds at the hardest sizes all made a rounded puzzle. The slowest, `--seed 3256965276774718345 --width 16 --height 16 --herders 8`, takes 1 second, where README.md says about half a second.
- **Printing.** Chromium prints a puzzle or a key on one sheet of A4. Keys can still be read in gray, and with a three-digit score, a 20-digit seed or a Hebrew file name.

### For the owner to decide
The five points above still stand. Ctrl-C between the two saves is one more way to reach the second. These are new:

6. **A key for an edited map has the same footer as the old puzzle.** Save seed 7's text as m.txt and make its puzzle. Then take away the rock on G7 and make the key. The puzzle's best is 32 and the key's is 33, but both footers say `Map m.txt · width 10 · height 10 · 5 herders`. So matching footers don't show that two pages belong together.
7. **A text doesn't say that it was rounded.** `--seed 7 --round --text` gives 15, 25 and 32. Given back to `--map` without `--round`, it gives 14, 28 and 32, with no warning. The ticket's cases ask for this form.
8. **A map that's piped in isn't protected.** `cat m.txt | tmp/main --map /dev/stdin -o m.txt` replaces the map with its page, and exits with 0. The program can't see where a pipe's text came from.
9. **On US Letter paper, Chromium prints the footer on a second sheet.** The page is A4, as README.md says, and isn't shrunk to fit. The sheet with the puzzle then doesn't say how to make its key.
