# Close the Widest Pen

Makes an enclosure puzzle for an activity book. A herd of bison stands on a map of grass, rocks and ponds, and the reader places a few herders to keep it from the edge, with as much pasture as possible.

The puzzle is an A4 page of SVG, with good, better and best scores to aim for. Its key is a second page, which shades and counts the widest pen, and shows a pen for each lesser score.

Print the pages on A4 paper. On US Letter, Chromium prints the footer on a second sheet.

## Running it

    stet build
    tmp/main --seed 7 --out puzzle.svg --key key.svg
    tmp/main --width 14 --height 12 --herders 7 > harder.svg

| Option | Meaning | Default |
|-|-|-|
| `--seed N` | Which puzzle to make | a random one |
| `--width N`, `--height N` | The map's size, from 8 to 16 | 10 |
| `--map FILE` | Your own map, in place of a seed and a size | a seed's map |
| `--herders N` | How many herders the reader may place, from 3 to 8 | the map file's number, or 5 |
| `--round` | Round the good and better scores to fives | not rounded |
| `--text` | Give the map and its answers as text, in place of the puzzle's page | a page |
| `-o`, `--out FILE` | Where to save the puzzle | standard output |
| `-k`, `--key FILE` | Where to save the key | no key |

The foot of each page gives its seed and options, so you can make a puzzle's key later. The largest puzzles take up to a second or two. The exit code is 2 for a wrong option, and 1 if a page can't be written, a map is refused or a seed makes no puzzle. If the reader of standard output has gone, it's 141.

## When a save fails

A run that can't save the puzzle or the key exits with 1, and leaves both files as they were. It writes the key to a hidden file, saves or prints the puzzle, and only then gives the key its name. There are limits:

- What has gone to standard output, a pipe, a device or a descriptor such as `/dev/fd/3` isn't taken back. Nor is a file that the shell has emptied for `>`.
- A kill or a disk failure at the last moment may leave a mixed pair, with a puzzle beside another's key. So may a key's file that only refuses that last step, as one that's mounted by itself does. A kill may also leave a hidden file, whose name ends in `.saving~`.
- Two runs that save to the same names at once may leave a mixed pair too.

## Your own map

To edit a seed's map, save it as text:

    tmp/main --seed 7 --text --out paddock.txt

In the file, `.` is grass, `#` a rock, `~` water and `H` the herd:

    .#..##...#
    ..........
    ...~~.~~~~
    ..#H~..~~~
    ..#.~...~~
    ..#.....~#
    .#....#...
    #.........
    ~##....#..
    #~##.##...
    herders 5
    good 14: E6, E7, F8, H8, E10
    better 28: F2, I7, H8, E10
    best 32: D2, G2, J7, I8, E10

Move a rock in any text editor, or draw a new map. Then see its scores, and make its pages:

    tmp/main --map paddock.txt --text
    tmp/main --map paddock.txt --out puzzle.svg --key key.svg

- A map has 8 to 16 rows, of one length from 8 to 16, and one `H`, which isn't on the edge. The `herders` line is optional.
- The old medal lines are ignored, and so are blank lines, spaces at a line's end, Windows line ends and a byte order mark at the very start.
- If several pens tie for best, its line ends like `(one of 3)`, and the key says so.
- Good or better is left out if the map has no pen for it.
- A map is refused if the herd is already shut in, or there are too few herders to close a pen.
- Both footers have two lines, such as `Map paddock.txt` and `check 7AA9CFCC · width 10 · height 10 · 5 herders`. A name of more than 60 characters (code points) is shown as its first 30, `…` and its last 29.
- The check code changes with the map, so a key that's made after an edit doesn't match the old puzzle. It's the usual CRC-32, as zip has it, of the map's rows as `--text` prints them, each with its newline. The file's name, its other lines and the options don't change it, and the text doesn't show it.
- No output may go to the map's own file. Don't write `> paddock.txt`, since the shell empties the file before the program can refuse.
- A map that's piped in isn't protected, since a pipe doesn't tell where its text came from. `cat paddock.txt | tmp/main --map /dev/stdin -o paddock.txt` replaces the map with its page, so name the file with `--map`.

## Scores in fives

For readers who count in fives, add `--round` to a seed or to your own map:

    tmp/main --seed 7 --round --out puzzle.svg --key key.svg

Good becomes the nearest multiple of 5 that's 30% to 60% of the best, and better the nearest that's 65% to 90%. The best isn't rounded. So 14, 28 and 32 become 15, 25 and 32, on both pages and in the text.

- A multiple is passed over if no pen that needs each of its herders has just that score. The next nearest is then taken, however far off it is.
- A medal keeps its score and its pen if no multiple is left, or its score is one already. So some scores stay unrounded, mostly with few herders. If that matters, try another seed.
- Both footers end with ` · rounded`. To make such a puzzle's key later, give `--round` again.

## What's proved

The proofs of the scores start once the options and any map's file have been read. They stop at the finished puzzle, before it's drawn or written as text.

For every puzzle that it makes, from a seed or from your map, rounded or not:
- Each score is exactly what some placement of herders achieves on the same map.
- Those placements leave no route to the edge, use no more than the allowed herders, and put them only on grass that the herd isn't standing on.
- Good is 30% to 60% of the best, and better is 65% to 90%.
- No placement of the allowed herders scores more than the best, and none matches it with fewer herders than the key's.
- The count of pens that tie for best is exact.
- A pen's cells are just those that the herd can walk to. The edge is the map's outer ring: the cells from which one step leaves it.
- The herd would escape from the good or the better pen if any of its herders left.

For a seed's puzzle:
- It has all three medals. Only the key's placement gets the best score, and that takes every herder.
- It has the size and the number of herders that were asked for.
- The best pen covers at least a fifth of the map, and at most half of its herders stand on the edge.
- At least 60% of the map is grass. The herd starts near the middle, and with no herders it can reach all the grass.
- Making it always ends, with a puzzle or by giving up, and can't crash unless it runs out of stack or memory. That isn't proved of rounding it.

For your own map:
- The puzzle has that very map, and offers all the allowed herders.
- If it says that the herd is shut in, or gives the fewest herders that could close a pen, that's true. A herd that's shut in never gets a puzzle.
- Changing the ground of any one cell changes the check code's number. Writing that number in the footers is only tested.
- A page or text is only written after a check finds that it won't go to the map's file. That the check is right is only tested.

With `--round`:
- Rounding leaves the map, the allowed herders, the best pen, its ties and which medals there are as they were.
- A medal whose score is already a multiple of 5 keeps its pen. Any other either keeps its pen, or gets one that scores a multiple of 5. That it's rounded whenever it can be, and to the nearest multiple with a pen, is only tested.

The search for the best pen, with its route finder, is proved throughout and rests on no run-time check. A good or better pen is checked against its rules on every run, however it was found.

## What's only tested

- **That a seed makes a puzzle.** The maker gives up after 10,000 random maps, where the hardest options need about 100 on average.
- **That a seed always makes the same pages.** The tests pin a pair for every size and number of herders, with and without `--round`, make a key again from a page's footer, and give a seed's text back as a map.
- **That a medal is left out only when no pen could have it.** On small random maps, the tests ask for each score in turn, and compare with a slow model that lists them all.
- **That `--round` takes the nearest multiple of 5 that has a pen,** and only keeps another score when there's none. The tests compare with that model too.
- **That your map is answered within 10 seconds, and without a panic.** The slowest map that a search for hard ones turned up takes about a third of a second, or about a second with `--round`. That rounding a seed's puzzle can't panic is only tested too.
- **That a map's file is read as drawn,** and that a tie between pens of as many herders goes by reading order.
- **That the pages and the text show the puzzle truly.** The tests read back the rocks, ponds, shading, labels, scores and sentences, and replay the key's herders on that map. Colors and the full layout are only compared with one pair of pages that was checked by eye.
- **That a map's puzzle and key have the same footer, which shows its check code and all its options.** The tests change each cell of a map in turn, compare each check code with zlib's, and try the longest and widest names.
- **The command line,** and how it saves files. That a failed run leaves both files as they were is tried with missing folders, read-only files, links, closed pipes and a disk that fills up. Scripts send the pages to files and pipes, and aim them at the map's file, by name, link, descriptor and standard output.

The tests also compare the search and its ties with trying every placement on small maps.

## The code

| In src/ | What it has |
|-|-|
| field.stet | The map |
| pen.stet | The rules: walks, answers and scores |
| routes.stet | Escape routes that share no cell, and the gaps where herders close them |
| search.stet | The branching on those routes |
| legs.stet, fences.stet, bits.stet | The search for a lesser pen, by walking round its fence |
| puzzle.stet | The choice of the scores, their rounding, and the ties |
| maker.stet | Random maps, and what makes one worth solving |
| medals.stet | The medals, as the pages and the text show them |
| text_form.stet | Writing a puzzle as text, and reading a map |
| picture.stet, sprites.svg, pages.stet | The drawing |
| proofs/ | The lemmas behind the claims |
| golden/ | A puzzle and its key, which a test compares with what's drawn |
