#!/usr/bin/env python3
"""Pipes a map in through /dev/stdin, which the simulated machine doesn't have."""
import os
import subprocess

LANE = b"........\n........\n...#####\n...#H...\n...#####\n........\n........\n........\nherders 3\n"

command = [os.environ["PROGRAM"], "--map", "/dev/stdin", "--text"]
text = subprocess.check_output(command, input=LANE, timeout=60)
assert text == LANE + b"good 1: F4\nbetter 2: G4\nbest 3: H4\n", text
