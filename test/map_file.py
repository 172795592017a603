#!/usr/bin/env python3
"""Aims each output at the map's file, by a real shell's links and redirections."""
from helpers import MEADOW, run_in_shell

SETUP = f"printf '{MEADOW}' > map; ln -s map soft; ln map hard; ln -s . here"


def refused(arguments, code, message):
    result = run_in_shell(arguments, SETUP)
    assert (result.code, result.stdout) == (code, "") and message in result.stderr, result
    assert result.files_after == result.files_before, f"a file has changed after {arguments}"


NAMES = ["map", '"$PWD"/map', "soft", "hard", "here/map"]
for source in [*NAMES, "/dev/stdin < map"]:
    for name in NAMES:
        for outputs in [
            f"--key other --text --out {name}",
            f"--out other --key {name}",
            f"--key other >> {name}",
            f"--text 1<> {name}",
            f"--out /dev/stdout >> {name}",
            f"--out other --key /dev/stdout >> {name}",
            f"--out /dev/fd/3 3>> {name}",
        ]:
            refused(f"--map {source} {outputs}", 2, "same file as the map")

        for outputs in [f"--key other >> {name} 2>&1", f"--herders 3 2>> {name}"]:
            refused(f"--map {source} {outputs}", 2, "")

# These only look like the map's path, and lead nowhere.
for name in ["map/", "missing/../map"]:
    refused(f"--map map --out {name}", 1, name)
