#!/usr/bin/env python3
"""Sends the pages through a real shell's redirections, which the simulated machine doesn't have."""
import subprocess

result = subprocess.run(["bash", "-c", '"$PROGRAM" --seed 1 --key a > a'], timeout=60)
assert result.returncode == 2, f"the puzzle was printed to its key's file: {result}"
