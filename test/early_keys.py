#!/usr/bin/env python3
"""Types at the built program while it starts, on a real terminal, which begins in line mode."""
import json
from pathlib import Path

from terminal import Reducer


def verdicts(name):
    session = json.loads(Path("reduced", name, "session.json").read_text())
    return [answer["verdict"] for answer in session["answers"]]


for name, waiting in [("line", "ls\n"), ("no_enter", "sxq"), ("many_lines", "ls\n" * 1000)]:
    Path(name).write_text("a\nb\nc\nd\n")
    with Reducer(name, waiting=waiting) as reducer:
        reducer.wait_for("Trial 1 ")
        reducer.press("sp", "Trial 3 ")
        reducer.quit()
    assert verdicts(name) == ["same_crash", "pass"], name

# In raw mode, Ctrl-C is a key and not a signal.
with Reducer("line", waiting="u\x03u", is_raw=True) as reducer:
    assert reducer.process.wait(30) == 130
assert verdicts("line") == ["same_crash", "pass"]
