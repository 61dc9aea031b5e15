#!/usr/bin/env python3
"""Skips every trial of the largest texts, on into the retries, and times each step."""
from pathlib import Path

from timed import Timed

SIZE = 19_000_000


def skip_all(name, original, *options):
    Path(name).write_bytes(original)
    retried = []
    with Timed(name, *options) as reducer:
        while len(retried) < 4:
            assert reducer.answer("x") != "Finished"
            if reducer.press("", "retrying skipped cuts", "cutting ") != "cutting ":
                retried.append((reducer.work / "candidate").stat().st_size)

    assert reducer.read("smallest") == original
    return retried


# The line and its one kind of character take turns.
assert skip_all("run", b"A" * SIZE) == [0, SIZE - 1] * 2
assert skip_all("nested", b"[" + b"," * SIZE + b"]", "--nested") == [0, SIZE + 1, SIZE + 1, SIZE + 1]
