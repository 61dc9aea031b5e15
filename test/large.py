#!/usr/bin/env python3
"""Reduces large files in the built program, and checks that no key takes long."""
import time
from pathlib import Path

from terminal import Reducer


def reduce(name, original, crashes, expected):
    Path(name).write_bytes(original)
    work = Path("reduced") / name
    trials, slowest, shown = 0, 0, None

    # It's started again every 25 trials, so resuming is timed too.
    while shown != "Finished":
        started = time.monotonic()
        with Reducer(name) as reducer:
            reducer.press("", f"Trial {trials + 1} ")
            slowest = max(slowest, time.monotonic() - started)
            for _ in range(25):
                key = "s" if crashes((work / "candidate.txt").read_bytes()) else "p"
                trials, started = trials + 1, time.monotonic()
                shown = reducer.press(key, f"Trial {trials + 1} ", "Finished")
                slowest = max(slowest, time.monotonic() - started)
                if shown == "Finished":
                    break
            reducer.quit()

    print(f"{name}: {len(original):,} bytes, {trials} trials, slowest step {slowest:.2f} s")
    assert (work / "smallest.txt").read_bytes() == expected
    assert Path(name).read_bytes() == original
    assert slowest < 10


lines = [b"line %d of a long log, with some words in it\n" % n for n in range(400_000)]
lines[271_828] = b"here it goes \xff\x00BOOM\n"
reduce("lines.txt", b"".join(lines), lambda text: b"\xff\x00BOOM" in text, b"\xff\x00BOOM")

half = "é0123456789".encode() * 400_000
reduce("one_line.txt", half + b"BOOM" + half, lambda text: b"BOOM" in text, b"BOOM")

# A buffer overflow needs a long run, and every character of that has to count as tried.
reduce("overflow.txt", b"A" * 1_000_000, lambda text: len(text) > 300_000, b"A" * 300_001)

# Eight aimed cuts leave nearly all of it. The last one is flagged, keeps an edit and starts big again.
for name, options in [("plain", []), ("nested", ["--nested"])]:
    original, work = b"".join(lines), Path("reduced") / name
    Path(name).write_bytes(original)
    with Reducer(name, *options) as reducer:
        reducer.wait_for("Trial 1 ")
        reducer.press("gas" * 7, "Trial 8 ")
        reducer.press("Ga", "from line 399993")
        for file in ["smallest", "candidate"]:
            (work / file).write_bytes(original + b"mine")
        started = time.monotonic()
        reducer.press("s", "Trial 9 ")
        took = time.monotonic() - started
        assert b"1 verdict is flagged" in reducer.quit()

    print(f"{name}: the eighth same crash took {took:.2f} s")
    assert (work / "edited-1").read_bytes() == original + b"mine"
    assert (work / "smallest").read_bytes() == b"".join(lines[7:-1])
    assert took < 10
