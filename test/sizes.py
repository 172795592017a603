#!/usr/bin/env python3
"""Runs the built program at each extreme of its options, and parses both pages as XML."""
import itertools
from xml.etree import ElementTree

from helpers import run


def scores(page):
    return [int(page.find(f".//*[@class='{medal}']").text) for medal in ("good", "better", "best")]


for width, height, herders in itertools.product((8, 16), (8, 16), (3, 8)):
    options = f"--seed 2027 --width {width} --height {height} --herders {herders}"
    puzzle = ElementTree.fromstring(run(*options.split(), "--key", "key.svg"))
    key = ElementTree.parse("key.svg").getroot()

    shaded = sorted(len(pen) for pen in key.findall(".//*[@class='pen']"))
    assert scores(puzzle) == scores(key) == shaded, options

    for page in (puzzle, key):
        defined = {"#" + sprite.get("id") for sprite in page.findall(".//*[@id]")}
        assert {use.get("href") for use in page.findall(".//{*}use")} <= defined, options
