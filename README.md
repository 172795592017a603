# Close the Widest Pen

Makes an enclosure puzzle for an activity book. A herd of bison stands on a map of grass, rocks and ponds, and the reader places a few herders to keep it from the edge, with as much pasture as possible.

The puzzle is an A4 page of SVG, with good, better and best scores to aim for. Its key is a second page, which shades and counts the widest pen, and shows a pen for each lesser score.

## Running it

    stet build
    tmp/main --seed 7 --out puzzle.svg --key key.svg
    tmp/main --width 14 --height 12 --herders 7 > harder.svg

| Option | Meaning | Default |
|-|-|-|
| `--seed N` | Which puzzle to make | a random one |
| `--width N`, `--height N` | The map's size, from 8 to 16 | 10 |
| `--herders N` | How many herders the reader may place, from 3 to 8 | 5 |
| `-o`, `--out FILE` | Where to save the puzzle | standard output |
| `-k`, `--key FILE` | Where to save the key | no key |

The foot of each page gives its seed and options, so you can make a puzzle's key later. The largest puzzles take up to about half a second. The exit code is 2 for a wrong option, and 1 if a page can't be written.

## What's proved

For every puzzle that it makes:
- Each of the three scores is exactly what some placement of herders achieves on the same map, and good < better < best.
- Those placements leave no route to the edge, use no more than the allowed herders, and put them only on grass that the herd isn't standing on.
- No placement of the allowed herders scores more than the best, and none matches it with fewer.
- A pen's cells are just those that the herd can walk to.

**Checked at run time.** The code that finds escape routes isn't proved. The search checks its answer on every branch, and stops the program if it's wrong. The proof of the best score rests on that check.

**Only tested:** that a puzzle always comes out, which cells count as the edge, that just one placement gets the best score, that a seed repeats its puzzle, the drawing and the command line. The tests compare the search with trying every placement on small maps, and replay the key's herders on the map that they read back from the SVG.

## The code

| In src/ | What it has |
|-|-|
| field.stet | The map |
| pen.stet | The rules: walks, answers and scores |
| routes.stet | Escape routes that share no cell, and the gaps where herders close them |
| search.stet | The branching on those routes |
| puzzle.stet | The choice of the three scores |
| maker.stet | Random maps, and what makes one worth solving |
| picture.stet, sprites.svg, pages.stet | The drawing |
| proofs/ | The lemmas behind pen.stet and search.stet |
