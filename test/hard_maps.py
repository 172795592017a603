#!/usr/bin/env python3
"""Gives the hardest maps 10 seconds each. Their answers came from a separate solver."""
import os
import subprocess
from pathlib import Path

# Millions of pens, since each lane can be closed anywhere.
LANES = """
    #.#.#.#.#.#.#.##
    #.#.#.#.#.#.#.##
    #.#.#.#.#.#.#.##
    #.#.#.#.#.#.#.##
    #.#.#.#.#.#.#.##
    #.#.#.#.#.#.#.##
    #.#.#.#.#.#.#.##
    #.#.#.#.#.#.#.##
    #......H......##
    #.##############
    ...............#
    #..............#
    #..............#
    #..............#
    #..............#
    ################
"""

# Many branches in the search for the best pen.
LATTICE = """
    ################
    #...............
    #.#.#.#.#.#.#.##
    #..............#
    #.#.#.#.#.#.#.##
    #...............
    #.#.#.#.#.#.#.##
    #......H.......#
    #.#.#.#.#.#.#.##
    #...............
    #.#.#.#.#.#.#.##
    #..............#
    #.#.#.#.#.#.#.##
    #...............
    #.#.#.#.#.#.#.##
    #.###.###.###.##
"""

# Many small pens and many large ones, but none for the good medal.
ROOM = """
    ###############.
    #.............##
    #..............#
    #..............#
    #..............#
    #..............#
    #.....##.......#
    #.....##.......#
    #..#..........##
    #......#.#.....#
    .......#.......#
    #.....#...###..#
    #......H.......#
    #........#.....#
    #..............#
    ################
"""

# Bred to make fences.stet try as many fences as it could, with neither medal to find.
MAZE = """
    .#.#...########.
    #.##.#...#.....#
    ##.###.##..#.#.#
    .##....H....##.#
    #...#.....#....#
    #.#..##.#####..#
    #..#.##....#..#.
    ##.#...#.#..#..#
    #..#.#....#....#
    #..#.#..#.###..#
    #.#..##.#..###.#
    #.##.........#.#
    #..#.#######.#.#
    .#.#.........#.#
    ##.....##..#...#
    ..######.######.
"""

for drawing, medals, best in [
    (LANES, "good better best", 133),
    (LATTICE, "good better best", 147),
    (ROOM, "better best", 181),
    (MAZE, "best", 122),
]:
    Path("map").write_text("\n".join(drawing.split()))
    command = [os.environ["PROGRAM"], *"--map map --herders 8 --text --key key.svg".split()]
    lines = subprocess.check_output(command, text=True, timeout=10).splitlines()
    assert lines[:17] == [*drawing.split(), "herders 8"], lines
    assert [line.split()[0] for line in lines[17:]] == medals.split(), lines
    assert lines[-1].startswith(f"best {best}: "), lines
