#!/usr/bin/env python3
"""Gives the built program names that can't be sent to a terminal as they are."""
import os
from pathlib import Path

from terminal import Reducer

for name, spelled, raw in [
    (b"caf\xe9.txt", r"caf\xe9.txt", b"\xe9"),
    (b"a\x1b[2Jb.txt", r"a\x1b[2Jb.txt", b"\x1b[2Jb"),
    (b"a\nb.txt", r"a\x0ab.txt", b"\nb.txt"),
    ("café.txt".encode(), "café.txt", b"\xe9"),
]:
    Path(os.fsdecode(name)).write_text("a\nb\n")
    with Reducer(name) as reducer:
        reducer.wait_for(f"reduced/{spelled}/candidate.txt")
        closing = reducer.quit()

    assert closing.endswith(f"4 bytes left in reduced/{spelled}/smallest.txt\r\n".encode()), closing
    assert raw not in closing
