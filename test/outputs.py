#!/usr/bin/env python3
"""Sends the pages through a real shell's redirections, which the simulated machine doesn't have."""
import itertools

from helpers import run_in_shell

WAYS = {
    "name": "{option} {place}",
    "full path": '{option} "$PWD"/{place}',
    "link": "{option} link-{place}",
    "descriptor": "{option} /dev/fd/{fd} {fd}> {place}",
    "/dev/stdout": "{option} /dev/stdout > {place}",
    "printing": "> {place}",
}

# Each makes the places a and b. What a pipe carries ends up in a file of the place's name.
PLACES = {
    "new file": "",
    "old file": "touch a b",
    "pipe": """
        exec 7> >(cat > piped-a); ln -s /dev/fd/7 a; first=$!
        exec 8> >(cat > piped-b); ln -s /dev/fd/8 b; second=$!
        trap 'exec 7>&- 8>&-; wait $second $first; mv piped-a a; mv piped-b b' EXIT
    """,
}


def deliver(kind, arguments, setup=""):
    """Returns the exit code, the messages, and what arrived in a and in b."""
    links = "ln -s a link-a; ln -s b link-b"
    result = run_in_shell(f"--seed 1 {arguments}", f"{links}\n{setup}", prelude=PLACES[kind])
    return (result.code, result.stderr, *(result.files_after.get(place, b"") for place in "ab"))


def send(kind, key_way, key_place, puzzle_way, puzzle_place):
    key = WAYS[key_way].format(option="--key", place=key_place, fd=3)
    puzzle = WAYS[puzzle_way].format(option="--out", place=puzzle_place, fd=4)
    return deliver(kind, f"{key} {puzzle}")


_, _, KEY, PUZZLE = deliver("new file", "--key a --out b")
assert b"<title>The Widest Pen: Key<" in KEY and b"<title>Close the Widest Pen<" in PUZZLE

wrong = []
for kind, key_way, puzzle_way in itertools.product(PLACES, WAYS, WAYS):
    if key_way == "printing":
        continue  # Without --key there's no key.

    case = f"{kind}, key by {key_way}, puzzle by {puzzle_way}"
    ways = {key_way, puzzle_way}

    # One place is refused, and left alone.
    code, message, arrived, _ = send(kind, key_way, "a", puzzle_way, "a")
    if code != 2 or "same file" not in message or arrived:
        wrong.append(f"one place, {case}: exit {code}, {len(arrived)} bytes, {message!r}")

    # Two places each get their own page. Standard output can only lead to one of them.
    if not ways <= {"/dev/stdout", "printing"}:
        result = send(kind, key_way, "a", puzzle_way, "b")
        if result != (0, "", KEY, PUZZLE):
            wrong.append(f"two places, {case}: exit {result[0]}, {result[1]!r}")

assert not wrong, "\n".join([*wrong, f"{len(wrong)} cases are wrong"])

# One reader can take the key from a named pipe, and then the puzzle from another.
IN_TURN = "--key k --out p & cat k > a; cat p > b; wait $!"
assert deliver("new file", IN_TURN, "mkfifo k p") == (0, "", KEY, PUZZLE)

# While a key waits for its puzzle's reader, another run can save to its name. The last one wins.
MEANWHILE = """--key a --out p &
    until compgen -G '.a*' > /dev/null; do sleep 0.01; done
    "$PROGRAM" --seed 2 --key a --out b || echo failed >&2
    cat p > b; wait $!
"""
assert deliver("new file", MEANWHILE, "mkfifo p") == (0, "", KEY, PUZZLE)
