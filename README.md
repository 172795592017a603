# Close the Widest Pen

This program makes enclosure puzzles, with their answer keys, for a wildlife park's activity book. A herd of bison stands on a map of grass, rocks and ponds. The reader places a few herders to stop it from escaping, and tries to leave it as much grass as possible.

## How the puzzle works

The map is a grid of square cells, and the herd starts on one of them. It walks over grass one cell at a time, going across, up or down, but never diagonally. It can't step on a rock, on water or on a herder. It escapes as soon as it steps on any cell at the edge of the map.

A herder may stand on any grass except the herd's own cell, even on the edge. When the herders leave the herd no route to the edge, the cells that it can still walk to are its **pen**. A pen scores one point for each of those cells, including the one that the herd starts on. A herder's cell doesn't score, and nor does grass that the herd can't reach.

A **medal** is a score for the reader to aim for, and a puzzle has up to three. The best medal is the highest score that the allowed herders can get. The better medal is 65% to 90% of that score, and the good medal is 30% to 60% of it.

The puzzle is an A4 page of SVG, which shows the map, the number of herders and the medals. Its **key** is a second page, which shades and counts the best pen, and shows a pen for each other medal. The key names a cell by its column's letter and its row's number, such as C7.

## Making a puzzle and its key

Build the program in this folder, and then run it:

    stet build
    tmp/main --seed 7 --out puzzle.svg --key key.svg

That saves a puzzle with five herders, whose medals are 14, 28 and 32. Open puzzle.svg and key.svg in a browser, and print them on A4 paper. On US Letter, Chromium prints the footer on a second sheet.

The **seed** is a number that chooses the puzzle. If you give none, the program picks one at random, as it does for this larger puzzle:

    tmp/main --width 14 --height 12 --herders 7 > harder.svg

The footer of each page gives its seed and options, so you can give them again to make its key later. The largest puzzles take up to a second or two.

| Option | Meaning | Default |
|-|-|-|
| `--seed N` | Which puzzle to make | a random one |
| `--width N`, `--height N` | The map's size, from 8 to 16 | 10 |
| `--map FILE` | Your own map, in place of a seed and a size | a seed's map |
| `--herders N` | How many herders the reader may place, from 3 to 8 | the map file's number, or 5 |
| `--round` | Round the good and better scores to fives | not rounded |
| `--text` | Give the map and its answers as text, in place of the puzzle's page | a page |
| `-o`, `--out FILE` | Where to save the puzzle | standard output |
| `-k`, `--key FILE` | Where to save the key | no key |

The exit code is 2 for a wrong option, and 1 if a page can't be written, a map is refused or a seed makes no puzzle. If the reader of standard output has gone, it's 141.

## Using your own map

To edit a seed's map, save it as text:

    tmp/main --seed 7 --text --out paddock.txt

In the file, `.` is grass, `#` a rock, `~` water and `H` the herd:

    .#..##...#
    ..........
    ...~~.~~~~
    ..#H~..~~~
    ..#.~...~~
    ..#.....~#
    .#....#...
    #.........
    ~##....#..
    #~##.##...
    herders 5
    good 14: E6, E7, F8, H8, E10
    better 28: F2, I7, H8, E10
    best 32: D2, G2, J7, I8, E10

Move a rock in any text editor, or draw a new map. Then see its scores, and make its pages:

    tmp/main --map paddock.txt --text
    tmp/main --map paddock.txt --out puzzle.svg --key key.svg

- A map has 8 to 16 rows, of one length from 8 to 16, and one `H`, which isn't on the edge. The `herders` line is optional.
- A map's file that's cut short at the end of a row can pass as a smaller map, with no warning. The first 8 rows above make a puzzle whose best score is 15, and not 32.
- The old medal lines are ignored, and so are blank lines, spaces at a line's end, Windows line ends and a byte order mark at the very start.
- If several pens tie for best, its line ends like `(one of 3)`, and the key says so.
- The good or the better medal is left out if the map has no pen for it.
- A map is refused if the herd is already shut in, or there are too few herders to close a pen.
- Both footers have two lines, such as `Map paddock.txt` and `check 7AA9CFCC · width 10 · height 10 · 5 herders`. A name of more than 60 characters (code points) is shown as its first 30, `…` and its last 29.
- The check code changes with the map, so a key that's made after an edit doesn't match the old puzzle. It's the usual CRC-32, as zip has it, of the map's rows as `--text` prints them, each with its newline. The file's name, its other lines and the options don't change it, and the text doesn't show it.
- No output may go to the map's own file. Don't write `> paddock.txt`, since the shell empties the file before the program can refuse.
- A map that's piped in isn't protected, since a pipe doesn't tell where its text came from. `cat paddock.txt | tmp/main --map /dev/stdin -o paddock.txt` replaces the map with its page, so name the file with `--map`.

## Rounding the scores to fives

For readers who count in fives, add `--round` to a seed or to your own map:

    tmp/main --seed 7 --round --out puzzle.svg --key key.svg

The good score becomes the nearest multiple of 5 that's 30% to 60% of the best, and the better score becomes the nearest that's 65% to 90%. The best isn't rounded. So 14, 28 and 32 become 15, 25 and 32, on both pages and in the text.

- A multiple is passed over if no pen that needs each of its herders has just that score. The next nearest is then taken, however far off it is.
- A medal keeps its score and its pen if no multiple is left, or its score is one already. So some scores stay unrounded, mostly with few herders. If that matters, try another seed.
- Both footers end with ` · rounded`, even if no score changed. To make such a puzzle's key later, give `--round` again.
- A text doesn't say that it was rounded, so give `--round` again when you give it back to `--map`. You then get the same text. Otherwise you get the usual scores, with no warning.

## When a save fails

A run that can't save the puzzle or the key exits with 1, and leaves both files as they were. It writes the key to a hidden file, saves or prints the puzzle, and only then gives the key its name. There are limits:

- What has gone to standard output, a pipe, a device or a descriptor such as `/dev/fd/3` isn't taken back. Nor is a file that the shell has emptied for `>`.
- A kill or a disk failure at the last moment may leave a mixed pair, with a puzzle beside another's key. So may a key's file that only refuses that last step, as one that's mounted by itself does. A kill may also leave a hidden file, whose name ends in `.saving~`.
- Two runs that save to the same names at once may leave a mixed pair too.

## What's proved

When something is proved, the compiler has checked it for every possible case, and not just for examples. The proofs of the scores start once the options and any map's file have been read. They stop at the finished puzzle, before it's drawn or written as text.

These things are proved of every puzzle, whether it comes from a seed or from your map, and whether or not it's rounded:
- Each medal can be won. Its score is exactly what its own placement of herders gets on that map.
- Those placements leave no route to the edge, use no more than the allowed herders, and put them only on grass that the herd isn't standing on.
- The good score is 30% to 60% of the best, and the better score is 65% to 90%.
- No reader can beat the best score with the allowed herders, or match it with fewer herders than the key's.
- The count of pens that tie for best is exact.
- A pen's cells are just those that the herd can walk to. The edge is the map's outer ring, from which one step would leave the map.
- The herd would escape from the good or the better pen if any of its herders left.

These are also proved of a seed's puzzle:
- It has all three medals. Only the key's placement gets the best score, and that takes every herder.
- It has the size and the number of herders that you asked for.
- The best pen covers at least a fifth of the map, and at most half of its herders stand on the edge.
- At least 60% of the map is grass. The herd starts near the middle, and with no herders it can reach all the grass.
- Making it always ends, with a puzzle or by giving up, and can't crash unless the program runs out of memory, including its stack. That isn't proved of rounding it.

These are also proved when you use your own map:
- The puzzle has the very map that was read, and offers all the allowed herders.
- If the program says that the herd is shut in, or gives the fewest herders that could close a pen, that's true. A herd that's shut in never gets a puzzle.
- Changing any one cell between grass, rock and water changes the check code's number. Writing that number in the footers is only tested.
- A page or text is only written after a check finds that it won't go to the map's file. Whether that check is right is only tested.

These are proved of `--round`:
- Rounding doesn't change the map, the allowed herders, the best pen, its ties or which medals there are.
- A medal whose score is already a multiple of 5 keeps its pen. Any other either keeps its pen, or gets one that scores a multiple of 5.

The search for the best pen is proved throughout, and doesn't rely on checking its own answer. A good or better pen is checked against its rules on every run, however it was found.

## What's only tested

These things have been tried on many examples, but aren't proved.

- **A seed makes a puzzle.** The program gives up after 10,000 random maps, where the hardest options need about 100 on average.
- **A seed always makes the same pages.** The tests check that a pair of pages hasn't changed for every size and number of herders, with and without `--round`. They also make a key again from a page's footer, and check that a seed's text comes back the same when it's given to `--map`.
- **A medal is left out only when no pen could have it.** On small random maps, the tests ask for each score in turn, and compare with a slow, simple solver that lists them all.
- **`--round` takes the nearest multiple of 5 that has a pen,** and only keeps another score when there's none. The tests compare with that solver too.
- **Your map is answered within 10 seconds, and without a crash.** The slowest map that a search for hard ones turned up takes about a third of a second, or about a second with `--round`. It's also only tested that rounding a seed's puzzle doesn't crash.
- **A map's file is read as you drew it.**
- **A tie between pens with the same number of herders goes by reading order.**
- **The pages and the text show the puzzle truly.** The tests read back the rocks, ponds, shading, labels, scores and sentences, and replay the key's herders on that map. Colors and the full layout are only compared with one pair of pages that was checked by eye.
- **A map's puzzle and key have the same footer, which shows its check code and all its options.** The tests change each cell of a map in turn, compare each check code with another program's (zlib), and try the longest and widest names.
- **The options work, and files are saved, as this page says.** The tests make runs fail with missing folders, read-only files, links, closed pipes and a disk that fills up, and check that both files stay as they were. They also send the pages to files and pipes, and aim them at the map's file by name, link, descriptor and standard output.

On small maps, the tests also compare the best pen and its ties with what they find by trying every placement.

## The code

NOTES.md lists the rules that any change has to keep. To check a change, run `stet prove --thorough` and then `stet test --thorough --scripts`.

| In src/ | What it has |
|-|-|
| main.stet | The options, the steps of a run and its exit codes |
| sizes.stet | The limits on a map's size and its herders |
| field.stet | The map, and its cells' names |
| pen.stet | The rules: walks, answers, scores and idle herders |
| routes.stet | Escape routes that share no cell, and the gaps where herders close them |
| search.stet | The branching on those routes |
| legs.stet, fences.stet, bits.stet | The search for a lesser pen, by walking round its fence |
| shares.stet | The good and better medals' shares of the best score |
| puzzle.stet | The choice of the scores, their rounding, and the ties |
| maker.stet | Random maps, and what makes one worth solving |
| medals.stet | The medals, as the pages and the text show them |
| text_form.stet | Writing a puzzle as text, reading a map, and its check code |
| picture.stet, sprites.svg, pages.stet | The drawing |
| footer.stet | The words at the foot of a page |
| clashes.stet | Whether an output would land on the map's file or on the other output |
| saving.stet | Saving or printing a puzzle and its key |
| proofs/ | The lemmas behind the claims |
| NAME.tests | The tests of NAME.stet |
| own_map.tests, rounding.tests | The tests of `--map` and `--round` |
| machine.tests, samples.tests, sketch.tests | The tests' simulated machine, and the maps and pages that they share |
| model.tests, reader.tests | The slow solver and the reader of pages, which are kept apart from the code that they check |
| golden/ | A puzzle and its key, which a test compares with what's drawn |

The scripts in test/ run the built program, and share test/helpers.py. Stet keeps proofs that took a long search in proofs/found/.
