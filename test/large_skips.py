#!/usr/bin/env python3
"""Skips every trial of the largest texts, on into the retries, and times each step."""
import os
import time
from pathlib import Path

from terminal import Reducer

SIZE = 19_000_000

# The gate runs scripts side by side, maybe on a slow machine.
LIMIT = float(os.environ.get("STEP_LIMIT", 10))


def skip_all(name, original, *options):
    Path(name).write_bytes(original)
    work = Path("reduced") / name
    retried, slowest, trial = [], 0, 1
    with Reducer(name, *options) as reducer:
        reducer.press("", "Trial 1 ")
        while len(retried) < 4:
            trial, started = trial + 1, time.monotonic()
            reducer.press("x", f"Trial {trial} ")
            slowest = max(slowest, time.monotonic() - started)
            if reducer.press("", "retrying skipped cuts", "cutting ") != "cutting ":
                retried.append((work / "candidate").stat().st_size)

    print(f"{name}: {trial} trials, slowest step {slowest:.2f} s")
    assert (work / "smallest").read_bytes() == original
    assert slowest < LIMIT
    return retried


# The line and its one kind of character take turns.
assert skip_all("run", b"A" * SIZE) == [0, SIZE - 1] * 2
assert skip_all("nested", b"[" + b"," * SIZE + b"]", "--nested") == [0, SIZE + 1, SIZE + 1, SIZE + 1]
