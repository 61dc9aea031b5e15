#!/usr/bin/env python3
"""Deletes and replaces the work folder under the built program, where its limits apply."""
import os
import shutil
from pathlib import Path

from terminal import Reducer

Path("crash.txt").write_text("one\ntwo\nBOOM\nfour\n")

for top, work, options in [("reduced", "reduced/crash.txt", []), ("work", "work", ["--work", "work"])]:
    candidate = Path(work, "candidate.txt")
    with Reducer("crash.txt", *options) as reducer:
        reducer.press("", "Trial 1 ")
        shutil.rmtree(top)
        reducer.press("p", "Trial 2 ")
        assert candidate.read_text() == "one\ntwo\n"

        os.rename(top, "moved")
        shutil.copytree("moved", top)
        reducer.press("p", "Trial 3 ")
        assert candidate.read_text() == "two\nBOOM\nfour\n"

        # The folder that was moved is now a verdict behind.
        shutil.rmtree(top)
        os.rename("moved", top)
        reducer.press("s", "another session")
        assert candidate.read_text() == "one\ntwo\n"

        os.rename(top, f"old_{top}")
        reducer.press("", f"{work}/candidate.txt")
        assert candidate.read_text() == "two\nfour\n"
        reducer.quit()
