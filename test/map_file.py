#!/usr/bin/env python3
"""Aims each output at the map's file, by a real shell's links and redirections."""
import os
import subprocess
from pathlib import Path
from xml.etree import ElementTree

MEADOW = b"........\n" * 3 + b"...H....\n" + b"........\n" * 4

Path("map").write_bytes(MEADOW)
os.symlink("map", "soft")
os.link("map", "hard")
os.symlink(".", "here")
FILES = sorted(os.listdir())


def refused(arguments, code, message):
    command = ["bash", "-c", f'"$PROGRAM" {arguments}']
    result = subprocess.run(command, capture_output=True, text=True, timeout=60)
    assert (result.returncode, result.stdout) == (code, "") and message in result.stderr, result
    assert sorted(os.listdir()) == FILES, arguments
    assert all(Path(name).read_bytes() == MEADOW for name in ("map", "soft", "hard")), arguments


NAMES = ["map", '"$PWD"/map', "soft", "hard", "here/map"]
for source in [*NAMES, "/dev/stdin < map"]:
    for name in NAMES:
        for outputs in [
            f"--key other --text --out {name}",
            f"--out other --key {name}",
            f"--key other >> {name}",
            f"--text 1<> {name}",
            f"--out /dev/stdout >> {name}",
            f"--out other --key /dev/stdout >> {name}",
            f"--out /dev/fd/3 3>> {name}",
        ]:
            refused(f"--map {source} {outputs}", 2, "same file as the map")

        for outputs in [f"--key other >> {name} 2>&1", f"--herders 3 2>> {name}"]:
            refused(f"--map {source} {outputs}", 2, "")

# These only look like the map's path, and lead nowhere.
for name in ["map/", "missing/../map"]:
    refused(f"--map map --out {name}", 1, name)

# Whatever the file is called, its pages are well-formed XML.
for name, shown in [
    ("é <&> 'x'".encode(), "é <&> 'x'"),
    (b"a\x01\n\xef\xbf\xbf", "a\ufffd\ufffd\ufffd"),
    (b"caf\xe9", "caf\ufffd"),
]:
    os.link(b"map", name)
    command = [os.environ["PROGRAM"], "--map", b"here/" + name, "--out", "puzzle", "--key", "key"]
    subprocess.run(command, check=True, timeout=60)
    for page in ("puzzle", "key"):
        footer = [line.text for line in ElementTree.parse(page).getroot()[-2:]]
        assert footer == [f"Map {shown}", "check F0063795 · width 8 · height 8 · 5 herders"], footer
