# Close the Widest Pen

Makes an enclosure puzzle for an activity book. A herd of bison stands on a map of grass, rocks and ponds, and the reader places a few herders to keep it from the edge, with as much pasture as possible.

The puzzle is an A4 page of SVG, with good, better and best scores to aim for. Its key is a second page, which shades and counts the widest pen, and shows a pen for each lesser score.

## Running it

    stet build
    tmp/main --seed 7 --out puzzle.svg --key key.svg
    tmp/main --width 14 --height 12 --herders 7 > harder.svg

| Option | Meaning | Default |
|-|-|-|
| `--seed N` | Which puzzle to make | a random one |
| `--width N`, `--height N` | The map's size, from 8 to 16 | 10 |
| `--herders N` | How many herders the reader may place, from 3 to 8 | 5 |
| `-o`, `--out FILE` | Where to save the puzzle | standard output |
| `-k`, `--key FILE` | Where to save the key | no key |

The foot of each page gives its seed and options, so you can make a puzzle's key later. The largest puzzles take up to about half a second. The exit code is 2 for a wrong option, and 1 if a page can't be written or a seed makes no puzzle. If the reader of standard output has gone, it's 141.

## What's proved

For every puzzle that it makes:
- Each of the three scores is exactly what some placement of herders achieves on the same map, and good < better < best.
- Those placements leave no route to the edge, use no more than the allowed herders, and put them only on grass that the herd isn't standing on.
- No placement of the allowed herders scores more than the best. Only the key's placement matches it, and that takes every herder.
- A pen's cells are just those that the herd can walk to. The edge is the map's outer ring: the cells from which one step leaves it.
- The herd would escape from the good or the better pen if any of its herders left.
- The map has the size and the herders that the maker was asked for. It keeps to the limits in NOTES.md on the best pen's size, herders on the edge, the lesser scores, the share of grass, grass out of the herd's reach, and where the herd starts.

The maker always ends, with a puzzle or by giving up, and can't panic unless it runs out of stack or memory. The search, with its route finder, is proved throughout and rests on no run-time check.

The proofs stop at the finished puzzle, before it's drawn.

## What's only tested

- **That a seed makes a puzzle.** The maker gives up after 10,000 random maps, where the hardest options need about 100 on average.
- **That a seed always makes the same puzzle.** The tests pin one for every size and number of herders, and make a key again from a page's footer.
- **That the pages show the puzzle truly.** The tests read back the rocks, ponds, shading, labels, scores and sentences, and replay the key's herders on that map. Colors and layout are only compared with one pair of pages that was checked by eye.
- **The command line,** and how it saves files. A script sends the pages to files and pipes, by name, link, descriptor and standard output.

The tests also compare the search with trying every placement on small maps.

## The code

| In src/ | What it has |
|-|-|
| field.stet | The map |
| pen.stet | The rules: walks, answers and scores |
| routes.stet | Escape routes that share no cell, and the gaps where herders close them |
| search.stet | The branching on those routes |
| puzzle.stet | The choice of the three scores |
| maker.stet | Random maps, and what makes one worth solving |
| picture.stet, sprites.svg, pages.stet | The drawing |
| proofs/ | The lemmas behind the claims |
| golden/ | A puzzle and its key, which a test compares with what's drawn |
