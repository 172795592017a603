#!/usr/bin/env python3
"""Pins a puzzle for every size and number of herders.

Books already carry these seeds in their footers. If a digest changes, a key that's made later no
longer fits its puzzle, so mend the program and leave the digest alone.
"""
import hashlib
import itertools
from concurrent.futures import ThreadPoolExecutor
from pathlib import Path
from xml.etree import ElementTree

from helpers import run

DIGEST_BY_HERDERS = {
    3: "c00d330490fdf66a",
    4: "eba73b70688dfc2f",
    5: "4af0b8d643e89126",
    6: "3be27ee53cc4b23c",
    7: "38fd39645d6c2892",
    8: "022a3f823280cabb",
}

# Both pages of all those puzzles, byte for byte, as they were before --map was added.
PAGES_DIGEST = "7e9fcc3a1ed2ed06"

# The same with --round, as they were when it was added.
ROUNDED_DIGEST = "38b04639a2928e85"

# This leaves out the decoration, so a failure tells whether the puzzles changed or just their looks.
PIECES = ("#rock", "#ripple", "#herd", "#herder")


def pieces_in(key):
    """Where the rocks, water, herd and herders are, on each of the key's maps."""
    for drawing in key.findall(".//*[@class='map']"):
        sprites = [
            (use.get("href").split("_")[0], int(use.get("x")) // 100, int(use.get("y")) // 100)
            for use in drawing.findall(".//{*}use")
        ]
        yield sorted(sprite for sprite in sprites if sprite[0] in PIECES)


def digests_for(herders, *flags):
    digest, pages = hashlib.sha256(), hashlib.sha256()
    key = f"key-{herders}.svg"
    for width, height in itertools.product(range(8, 17), repeat=2):
        seed = f"{herders}{width:02}{height:02}"
        options = f"--seed {seed} --width {width} --height {height} --herders {herders} --key {key}"
        puzzle = run(*options.split(), *flags)
        pages.update(puzzle + Path(key).read_bytes())
        digest.update(repr(list(pieces_in(ElementTree.parse(key)))).encode())

    return digest.hexdigest()[:16], pages.digest()


with ThreadPoolExecutor() as pool:
    puzzles, pages = zip(*pool.map(digests_for, DIGEST_BY_HERDERS))
    rounded = list(pool.map(lambda herders: digests_for(herders, "--round")[1], DIGEST_BY_HERDERS))

found = dict(zip(DIGEST_BY_HERDERS, puzzles))
assert found == DIGEST_BY_HERDERS, f"some puzzles have changed: {found}"

found = hashlib.sha256(b"".join(pages)).hexdigest()[:16]
assert found == PAGES_DIGEST, f"some pages have changed: {found}"

found = hashlib.sha256(b"".join(rounded)).hexdigest()[:16]
assert found == ROUNDED_DIGEST, f"some rounded pages have changed: {found}"
