#!/usr/bin/env python3
"""Gives the built program originals that reach its work folder by another name."""
import os
import subprocess
import tempfile
from pathlib import Path

from terminal import Reducer

ORIGINAL = b"one\nBOOM\n"
TOP = Path.cwd()


def prepare(links):
    """Makes a session that has no cuts yet. So work/smallest.txt would pass for its original, and
    the first cut that's kept would overwrite it."""
    os.chdir(tempfile.mkdtemp(dir=TOP))
    Path("crash.txt").write_bytes(ORIGINAL)
    with Reducer("crash.txt", "--work", "work") as reducer:
        reducer.press("", "Trial 1 ")
        reducer.quit()

    Path("reduced").mkdir()
    for name, target in links.items():
        Path(name).unlink(missing_ok=True)
        os.symlink(target, name)


def snapshot():
    return {
        path: (path.lstat().st_ino, path.read_bytes() if path.is_file() else None)
        for path in Path().rglob("*")
    }


HOLDS_IT, DENIED, INVALID = "has the original in it", "access is denied", "is invalid"

for links, arguments, reason in [
    ({"link.txt": "work/smallest.txt"}, "link.txt --work work", HOLDS_IT),
    ({"linked": "work"}, "linked/smallest.txt --work work", HOLDS_IT),
    ({"linked": "work"}, "work/smallest.txt --work linked", HOLDS_IT),
    ({}, "reduced/../work/smallest.txt --work work", HOLDS_IT),
    ({}, "work/smallest.txt --work reduced/../work", HOLDS_IT),
    ({}, "work/smallest.txt --work work/..", HOLDS_IT),
    # These would lead to the original's folder only once `new` had been made.
    ({}, "work/smallest.txt --work work/new/..", INVALID),
    ({}, "work/smallest.txt --work new/../work", INVALID),
    # The limits in package.stet let no link lead out of a folder that the program may edit.
    ({"here": "."}, "crash.txt --work here", DENIED),
    ({"reduced/smallest.txt": "../work"}, "work/smallest.txt", DENIED),
    ({"work/smallest.txt": "../crash.txt"}, "work/smallest.txt --work work", DENIED),
]:
    prepare(links)
    before = snapshot()
    command = [os.environ["PROGRAM"], *arguments.split()]
    result = subprocess.run(
        command, stdin=subprocess.DEVNULL, capture_output=True, text=True, timeout=30, start_new_session=True
    )
    assert result.returncode == 1 and reason in result.stderr.splitlines()[-1], (arguments, result)
    assert snapshot() == before, arguments

# No path shows a hard link. It's safe all the same, since a file is replaced and never written to.
prepare({})
os.link("work/smallest.txt", "hard.txt")
with Reducer("hard.txt", "--work", "work") as reducer:
    reducer.press("", "Trial 1 ")
    reducer.press("s", "Trial 2 ")
    reducer.quit()

assert Path("work/smallest.txt").read_bytes() == b"BOOM\n"
assert Path("hard.txt").read_bytes() == ORIGINAL
