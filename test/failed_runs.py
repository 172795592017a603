#!/usr/bin/env python3
"""Makes one output fail in each way that takes a real machine, and checks that no file changes."""
import itertools

from helpers import run_in_shell

SETUP = """
    mkdir pages; echo puzzle > pages/old; echo key > old; echo key > linked
    ln -s linked link; ln -s unmade loose-link; ln -s . here; ln -s /dev/stdout to-stdout
"""

# Descriptor 7 is a pipe whose reader has gone.
CLOSED_PIPE = "exec 7> >(true); wait $!"

KEYS = ["old", "new", "link", "loose-link", "here/old", '"$PWD"/old']

# Each has its exit code and its message.
BAD_PUZZLES = [
    ("--out missing/new", 1, '"missing/new": no such file or folder'),
    ("--text --out pages", 1, "\"pages\": it's a folder"),
    ("--out /dev/fd/7", 1, "\"/dev/fd/7\": it's closed"),
    ("--out to-stdout >&7", 1, "\"to-stdout\": it's closed"),
    ("--out /dev/stdout > /dev/full", 1, '"standard output": the disk is full'),
    ("> /dev/full", 1, '"standard output": the disk is full'),
    (">&7", 141, None),
    ("--out /dev/stdout >&7", 141, None),
    ("--out /dev/fd/1 >&7", 141, None),
]


def check(arguments, code, message, limit=""):
    result = run_in_shell(f"--seed 1 {arguments}", SETUP, prelude=f"{CLOSED_PIPE}\n{limit}")
    said = f"widest-pen: {message}\n" if message else ""
    assert (result.code, result.stdout, result.stderr) == (code, "", said), result
    assert result.files_after == result.files_before, f"a file has changed after {arguments}"


for key, (puzzle, code, message) in itertools.product(KEYS, BAD_PUZZLES):
    check(f"--key {key} {puzzle}", code, message)

# The puzzle fits in 16 KB, but its key doesn't.
for puzzle in ["--out pages/old", "--out pages/new", "--text", ""]:
    check(f"--key old {puzzle}", 1, "\"old\": it's too large", limit="ulimit -f 16")
    check(f"--key /dev/fd/7 {puzzle}", 1, "\"/dev/fd/7\": it's closed")
