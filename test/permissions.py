#!/usr/bin/env python3
"""Checks the permissions that the built program's copies get on a real disk, with a real umask."""
import os
from pathlib import Path

from terminal import Reducer

ORIGINAL = b"one\ntwo\nBOOM\nfour\n"
original, copies = Path("crash.txt"), [Path("work/candidate.txt"), Path("work/smallest.txt")]
original.write_bytes(ORIGINAL)

# It's named by a link, whose own permissions mustn't count.
os.symlink(original, "link.txt")


def mode(path):
    return path.stat().st_mode & 0o7777


def identities():
    return [(path.stat().st_ino, path.stat().st_ctime_ns) for path in copies]


def run(given, umask, expected):
    original.chmod(given)
    os.umask(umask)
    with Reducer("link.txt", "--work", "work") as reducer:
        for key, trial in [("", 1), ("s", 2), ("p", 3), ("u", 2), ("u", 1)]:
            reducer.press(key, f"Trial {trial} ")
            assert [mode(path) for path in copies] == [expected] * 2, (oct(given), oct(umask), key)
        reducer.quit()

    assert mode(original) == given and original.read_bytes() == ORIGINAL
    assert sorted(os.listdir("work")) == ["candidate.txt", "session.json", "smallest.txt"]


# Each run resumes the one before, and so finds files with other permissions.
run(0o600, 0o022, 0o600)
run(0o755, 0o022, 0o755)
run(0o755, 0o077, 0o700)
run(0o6777, 0o002, 0o775)
run(0o640, 0o022, 0o640)

original.chmod(0o444)
copies[1].unlink()
os.link(original, copies[1])
run(0o444, 0o022, 0o644)

# Files that are right are left alone, even if the umask took some of the original's permissions.
original.chmod(0o666)
before = identities()
with Reducer("link.txt", "--work", "work") as reducer:
    reducer.press("", "Trial 1 ")
    reducer.quit()
assert identities() == before
