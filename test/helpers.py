"""What the scripts share: two ways to start the built program, and a reader of its footers."""
import os
import subprocess
import tempfile
from dataclasses import dataclass, field
from pathlib import Path
from xml.etree import ElementTree

TIME_LIMIT = 60
FOOTER_TYPE_SIZE = 12

MEADOW = "........\n" * 3 + "...H....\n" + "........\n" * 4


def run(*arguments, stdin=None, timeout=TIME_LIMIT):
    """Runs the program, which has to succeed, and returns the bytes that it printed."""
    command = [os.environ["PROGRAM"], *arguments]
    return subprocess.check_output(command, input=stdin, timeout=timeout)


@dataclass
class ShellRun:
    arguments: str
    code: int
    stdout: str
    stderr: str
    files_before: dict = field(repr=False)
    files_after: dict = field(repr=False)


def run_in_shell(arguments, setup="", prelude=""):
    """Runs the program from bash in a new folder, so the arguments may have redirections.

    `setup` makes the files that are there before the run. `prelude` runs in the program's own
    shell, for what it has to inherit, such as descriptors and limits.
    """
    with tempfile.TemporaryDirectory() as folder:
        subprocess.run(["bash", "-ec", setup], cwd=folder, check=True)
        before = files_in(folder)

        # With `exit` to run, bash outlives the program, and turns a signal into an exit code.
        script = f'{prelude}\n"$PROGRAM" {arguments}\nexit'
        result = subprocess.run(
            ["bash", "-c", script], cwd=folder, capture_output=True, text=True, timeout=TIME_LIMIT
        )
        after = files_in(folder)
        return ShellRun(arguments, result.returncode, result.stdout, result.stderr, before, after)


def files_in(folder):
    """Maps each name below the folder, even a hidden one, to what it holds."""
    paths = [Path(at, name) for at, folders, files in os.walk(folder) for name in folders + files]
    return {str(path.relative_to(folder)): contents_of(path) for path in paths}


def contents_of(path):
    """Returns a link's target or a file's bytes, or None for a folder or a named pipe."""
    if path.is_symlink():
        return os.readlink(path)

    return path.read_bytes() if path.is_file() else None


def pages_for(map_path, options=""):
    """Makes a map's puzzle and its key, and parses each as XML."""
    run("--map", map_path, "--out", "puzzle", "--key", "key", *options.split())
    return [ElementTree.parse(name).getroot() for name in ("puzzle", "key")]


def footer_in(page):
    """Returns the elements of the footer's lines, which have to be the last that are drawn."""
    lines = page.findall(f"*[@font-size='{FOOTER_TYPE_SIZE}']")
    assert lines == page[-len(lines) :], "the page doesn't end with its footer"
    return lines


def footer_for(map_path, options=""):
    """Makes a map's puzzle and its key, and returns the footer that they have to share."""
    puzzle, key = ([line.text for line in footer_in(page)] for page in pages_for(map_path, options))
    assert puzzle == key, (puzzle, key)
    return key
