#!/usr/bin/env python3
"""Reduces large files in the built program, and checks that no key takes long."""
from pathlib import Path

from timed import Timed


def reduce(name, original, crashes, expected):
    Path(name).write_bytes(original)
    trial, shown = 1, None

    # It's started again every 25 trials, so resuming is timed too.
    while shown != "Finished":
        with Timed(name, trial=trial) as reducer:
            while shown != "Finished" and reducer.trial < trial + 25:
                shown = reducer.answer("s" if crashes(reducer.read("candidate.txt")) else "p")
            reducer.quit()
        trial = reducer.trial

    assert reducer.read("smallest.txt") == expected
    assert Path(name).read_bytes() == original


lines = [b"line %d of a long log, with some words in it\n" % n for n in range(400_000)]
lines[271_828] = b"here it goes \xff\x00BOOM\n"
reduce("lines.txt", b"".join(lines), lambda text: b"\xff\x00BOOM" in text, b"\xff\x00BOOM")

half = "é0123456789".encode() * 400_000
reduce("one_line.txt", half + b"BOOM" + half, lambda text: b"BOOM" in text, b"BOOM")

# A buffer overflow needs a long run, and every character of that has to count as tried.
reduce("overflow.txt", b"A" * 1_000_000, lambda text: len(text) > 300_000, b"A" * 300_001)

# Eight aimed cuts leave nearly all of it. The last one is flagged, keeps an edit and starts big again.
for name, options in [("plain", []), ("nested", ["--nested"])]:
    original = b"".join(lines)
    Path(name).write_bytes(original)
    with Timed(name, *options) as reducer:
        reducer.press("gas" * 7, "Trial 8 ")
        reducer.press("Ga", "from line 399993")
        for file in ["smallest", "candidate"]:
            (reducer.work / file).write_bytes(original + b"mine")
        reducer.step("s", "Trial 9 ")
        assert b"1 verdict is flagged" in reducer.quit()

    assert reducer.read("edited-1") == original + b"mine"
    assert reducer.read("smallest") == b"".join(lines[7:-1])
