#!/usr/bin/env python3
"""Pipes a map in through /dev/stdin, which the simulated machine doesn't have."""
from helpers import run

LANE = b"........\n........\n...#####\n...#H...\n...#####\n........\n........\n........\nherders 3\n"

text = run("--map", "/dev/stdin", "--text", stdin=LANE)
assert text == LANE + b"good 1: F4\nbetter 2: G4\nbest 3: H4\n", text
