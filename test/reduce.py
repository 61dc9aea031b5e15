#!/usr/bin/env python3
"""Opens a file in the built program, and quits."""
from pathlib import Path

from terminal import Reducer

Path("crash.txt").write_text("one\nBOOM\n")
with Reducer("crash.txt") as reducer:
    reducer.press("", "BOOM")
    reducer.quit()
