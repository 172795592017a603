#!/usr/bin/env python3
"""Checks that a footer tells a map from every other, and that its code is the one zip would give."""
import random
import re
import zlib
from pathlib import Path

from helpers import footer_for


def footer_for_text(text, name="map", options=""):
    Path(name).write_bytes(text.encode())
    return " · ".join(footer_for(name, options))


def code_in(footer):
    return re.search(r"check (\S+) · width", footer)[1]


def draw_map(rng, width, height):
    """The herd's row and column are grass, so no one change can shut it in."""
    x, y = rng.randrange(1, width - 1), rng.randrange(1, height - 1)
    rows = [[rng.choice("....#~") for _ in range(width)] for _ in range(height)]
    rows[y] = ["."] * width
    for row in rows:
        row[x] = "."

    rows[y][x] = "H"
    return "".join("".join(row) + "\n" for row in rows)


rng = random.Random(1)

# Each cell in turn becomes each other kind of ground, even where that changes no score.
drawn = draw_map(rng, 9, 8)
maps = {
    drawn[:at] + symbol + drawn[at + 1 :]
    for at in range(len(drawn))
    for symbol in ".#~"
    if drawn[at] in ".#~"
}
maps |= {draw_map(rng, width, height) for width in (8, 9, 16) for height in (8, 9, 16)}
footers = {rows: footer_for_text(rows) for rows in maps}
assert len(set(footers.values())) == len(maps), "two maps have the same footer"
assert any(code_in(footer).startswith("0") for footer in footers.values())
for rows, footer in footers.items():
    assert code_in(footer) == f"{zlib.crc32(rows.encode()):08X}", rows

# Nothing but the cells changes the code.
for text in [
    drawn.rstrip(),
    drawn.replace("\n", "  \r\n\n"),
    f"\ufeff{drawn}herders 7\nbest 99: A1\n",
]:
    for name, options in [("map", "--herders 4"), ("other.txt", "--round")]:
        footer = footer_for_text(text, name, options)
        assert code_in(footer) == code_in(footers[drawn]), (text, options)
