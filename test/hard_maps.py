#!/usr/bin/env python3
"""Gives the hardest maps 10 seconds each. Their answers came from a separate solver."""
from pathlib import Path

from helpers import run

# Millions of pens, since each lane can be closed anywhere.
LANES = """
    #.#.#.#.#.#.#.##
    #.#.#.#.#.#.#.##
    #.#.#.#.#.#.#.##
    #.#.#.#.#.#.#.##
    #.#.#.#.#.#.#.##
    #.#.#.#.#.#.#.##
    #.#.#.#.#.#.#.##
    #.#.#.#.#.#.#.##
    #......H......##
    #.##############
    ...............#
    #..............#
    #..............#
    #..............#
    #..............#
    ################
"""

# Many branches in the search for the best pen.
LATTICE = """
    ################
    #...............
    #.#.#.#.#.#.#.##
    #..............#
    #.#.#.#.#.#.#.##
    #...............
    #.#.#.#.#.#.#.##
    #......H.......#
    #.#.#.#.#.#.#.##
    #...............
    #.#.#.#.#.#.#.##
    #..............#
    #.#.#.#.#.#.#.##
    #...............
    #.#.#.#.#.#.#.##
    #.###.###.###.##
"""

# Many small pens and many large ones, but none for the good medal.
ROOM = """
    ###############.
    #.............##
    #..............#
    #..............#
    #..............#
    #..............#
    #.....##.......#
    #.....##.......#
    #..#..........##
    #......#.#.....#
    .......#.......#
    #.....#...###..#
    #......H.......#
    #........#.....#
    #..............#
    ################
"""

# Bred to make fences.stet try as many fences as it could, with neither medal to find.
MAZE = """
    .#.#...########.
    #.##.#...#.....#
    ##.###.##..#.#.#
    .##....H....##.#
    #...#.....#....#
    #.#..##.#####..#
    #..#.##....#..#.
    ##.#...#.#..#..#
    #..#.#....#....#
    #..#.#..#.###..#
    #.#..##.#..###.#
    #.##.........#.#
    #..#.#######.#.#
    .#.#.........#.#
    ##.....##..#...#
    ..######.######.
"""

# Bred to be slow with --round, which has to rule out every multiple of 5 from 40 to 70.
NO_FIVES = """
    .###.#...##...#.
    ..##..##.#####..
    #.#.#.#..#...#.#
    #..#..#.##.#...#
    .#.#.##..#..#..#
    #..#..#.#..#.##.
    ##.#.#..#.#...##
    .H.#.#.#..#.#.#.
    #........#..#.##
    #..####....#...#
    #.#..#..#..###.#
    .#.....#.#...#.#
    #..####...##...#
    #.#...#.....#..#
    #...#...#.#....#
    .###.###########
"""


def medal_lines(drawing, options=""):
    Path("map").write_text("\n".join(drawing.split()))
    arguments = f"--map map --herders 8 --text --key key.svg {options}".split()
    lines = run(*arguments, timeout=10).decode().splitlines()
    assert lines[:17] == [*drawing.split(), "herders 8"], lines
    return lines[17:]


for drawing, medals, best, rounded in [
    (LANES, "good better best", 133, ["good 55", "better 105"]),
    (LATTICE, "good better best", 147, ["good 75", "better 115"]),
    (ROOM, "better best", 181, ["better 135"]),
    (MAZE, "best", 122, []),
    (NO_FIVES, "good better best", 122, ["good 37", "better 85"]),
]:
    lines = medal_lines(drawing)
    assert [line.split()[0] for line in lines] == medals.split(), lines
    assert lines[-1].startswith(f"best {best}: "), lines

    *lesser, last = medal_lines(drawing, "--round")
    assert [line.split(":")[0] for line in lesser] == rounded, lesser
    assert last == lines[-1], last
