# Reviews

## 2027-01-08, at a16dcb0, after `--round`

**No bug found.**

### What was tried
- **The scores.** A separate solver listed every pen that needs each of its herders, on about 133,000 drawn maps and 2,700 seeds, from 8 by 8 to 16 by 16, with 3 to 8 herders. The maps had scattered rocks, rooms inside rooms, rings, tunnels and diagonal walls, and a quarter had to be refused. It agreed on each refusal, best pen, count of ties, missing medal and rounded score. It gave up on 95 more. Every pen shown was replayed, and each seed's text, given back as a map, gave the seed's answers with and without `--round`.
- **Old pages.** Without `--round`, 400 seeds and maps gave the same pages and text as the build from before that ticket, byte for byte. With it, their pages were read back, and matched the text in ground, herders, shading and scores. Nine pages were looked at in a browser.
- **The 10 seconds.** Four searches bred slow maps for 18 minutes each. The slowest map takes 1 second with `--round`.
- **Files and options.** Byte order marks (doubled, alone and late), UTF-16, bare CRs, a map twice in one file, 50 million blank lines, a slow pipe, named pipes, the program piped into itself, linked folders, a full or closed output, and numbers just out of range.

### For the owner to decide
None of these breaks a rule as NOTES.md gives it, but each could hurt a user. NOTES.md or README.md already names the first three.

1. **A page marked "rounded" can show scores that aren't fives, or that moved a long way.** `--seed 2 --herders 3 --round` keeps 19 and 23. The ticket's rule gives 15 and 25, but no pen that needs each herder has those scores. `--seed 88 --herders 4 --round` takes good from 17 down to 10. Of seeds 1 to 200 at the usual size, 56 keep an unrounded medal with 3 herders, 21 with 4, 7 with 5, 6 with 6, and none with more. This is the open question in NOTES.md. A later change would change the pages, so settle it before a book is printed.
2. **A key can be left beside another puzzle.** After `--seed 7 -o a.svg -k k.svg`, the mistyped `--seed 8 -o no/a.svg -k k.svg` fails, but has already replaced seed 7's key. When a plain and a rounded run saved to the same names at once, both exited with 0, and 45 of 200 tries left a mixed pair. The footers do show it.
3. **The shell can still spoil a map's file.** `--map m.txt --text > m.txt` is refused, but the map is gone by then. `--map m.txt --herders 9 >> m.txt 2>&1` adds the complaint to the map.
4. **A map's file that's cut short at the end of a row can pass as a smaller map.** The first 8 lines of seed 7's text make a puzzle whose best is 15, where the whole map's is 32. There's no warning, since the `herders` line is optional.
5. **A very long file name pushes the footer off the page.** One of 106 characters just fits. With one of 144, `5 herders · rounded` is in the SVG but can't be seen, so the printed page doesn't say how to make its key.
