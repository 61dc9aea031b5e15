#!/usr/bin/env python3
"""Takes steps with --nested and with i on the largest and the deepest texts, and times each."""
from pathlib import Path

from timed import Timed

SIZE = 19_000_000
DEPTH = 100_000
LEFT, RIGHT = "\x1b[D", "\x1b[C"


def nested(name, original):
    Path(name).write_bytes(original)
    return Timed(name, "--nested", limit=5)  # A step should take under a second.


def filled(piece):
    return piece * (SIZE // len(piece))


deep = b"[" * DEPTH + b"]" * DEPTH
with nested("deep", deep) as reducer:
    for depth in range(4):
        assert reducer.read("candidate") == b"[" * depth + b"]" * depth
        reducer.answer("p")

    # Rows are 76 columns wide, and a page has 17 of them.
    rows, columns = divmod(DEPTH - 1, 76)
    pages, rows = divmod(rows, 17)
    reducer.press("g" + "\x1b[6~" * pages + "\x1b[B" * rows + RIGHT * columns + "h", "Verdict")
    reducer.step("hia", "Aimed")
    assert reducer.read("candidate") == deep[1:-1]
    reducer.step("", "cuts 2 bytes")

    # With the innermost pair protected, every list is passed over.
    reducer.step("ik", "characters", "lines")

order = b'{"id":12345,"items":[{"sku":"A","qty":1},{"sku":"B\\"","qty":2}]},'
half = order * (SIZE // len(order) // 2)
with nested("orders", b"[" + half + b'{"id":null},' + half + b"0]") as reducer:
    shown = None
    while shown != "Finished":
        candidate = reducer.read("candidate")
        shown = reducer.answer("s" if candidate.startswith(b"[") and b"null" in candidate else "p")
    assert reducer.read("smallest") == b"[null"

# These have the most items, the most lists, the greatest depth and the most quotes with no partner.
for name, original in [
    ("commas", b"[" + filled(b",") + b"]"),
    ("lists", filled(b"(0)")),
    ("deepest", b"[" * (SIZE // 2) + b"]" * (SIZE // 2)),
    ("unclosed", filled(b"[")),
    ("quotes", filled(b'\\"')),
]:
    with nested(name, original) as reducer:
        for _ in range(4):
            reducer.answer("p")
        reducer.step("gk", "Finished")
        reducer.step("k", "No longer protected")
        reducer.answer("p")
        reducer.step("G" + LEFT + "ia", "Aimed", "already been judged")

# Here the ordinary blocks and lines have all been tried as items, and are skipped in one step.
long_lines = b"".join(b"%d" % n * (SIZE // 64) + b"\n" for n in range(10, 42))
for name, original, trials in [("long_lines", long_lines, 62), ("same_lines", filled(b"x\n"), 31)]:
    with nested(name, original) as reducer:
        for _ in range(trials):
            reducer.answer("p")
        reducer.press("", "characters")
