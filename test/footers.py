#!/usr/bin/env python3
"""Whatever a map's file is called, its pages have to be well-formed, with a footer that fits."""
import os
import random
from pathlib import Path

from helpers import FOOTER_TYPE_SIZE as TYPE_SIZE
from helpers import MEADOW, footer_for, footer_in, pages_for

WIDTH, HEIGHT = 840, 1188

# The largest map has the longest footer. Its key has small maps just above it.
ROWS = "................\n" * 7 + ".......H........\n" + "................\n" * 8
OPTIONS = "width 16 · height 16 · 8 herders · rounded"

rng = random.Random(1)
names = ["W" * 255, "\ufdfd" * 85, "🦬" * 63]
names += [letter * length for letter in "iW&é" for length in (1, 59, 60, 61, 93, 127)]
names += ["".join(rng.choices("aW.<é牛א🦬\u0301", k=rng.randrange(50, 80))) for _ in range(20)]

for name in names:
    Path(name).write_text(ROWS)
    for page in pages_for(name, "--herders 8 --round"):
        lines = footer_in(page)

        # None of these characters is wider than the type's size, in any font.
        last = lines[-1]
        assert last.text.endswith(OPTIONS), name
        assert (last.get("x"), last.get("text-anchor")) == (str(WIDTH // 2), "middle"), name
        assert len(last.text) * TYPE_SIZE <= WIDTH, f"this may run off the page: {last.text}"

        shown = name if len(name) <= 60 else f"{name[:30]}…{name[-29:]}"
        assert [line.text for line in lines[:-1]] == [f"Map {shown}"], name

        # Each line is clear of the lowest words above it, and of the page's edge.
        others = [text for text in page.findall("{*}text") if text not in lines]
        above = max(int(text.get("y")) for text in others)
        heights = [above, *(int(line.get("y")) for line in lines), HEIGHT]
        assert all(low - high >= 1.25 * TYPE_SIZE for high, low in zip(heights, heights[1:])), heights

# Whatever the file is called, its pages are well-formed XML.
os.symlink(".", "here")
for name, shown in [
    ("é <&> 'x'".encode(), "é <&> 'x'"),
    (b"a\x01\n\xef\xbf\xbf", "a\ufffd\ufffd\ufffd"),
    (b"caf\xe9", "caf\ufffd"),
]:
    Path(os.fsdecode(name)).write_text(MEADOW)
    footer = footer_for(b"here/" + name)
    assert footer == [f"Map {shown}", "check F0063795 · width 8 · height 8 · 5 herders"], footer
