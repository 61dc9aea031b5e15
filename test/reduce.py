#!/usr/bin/env python3
"""Plays the tester against the built program, with a script that crashes on a null in its JSON."""
import json
import os
from pathlib import Path

from terminal import Reducer

ORIGINAL = json.dumps({"rows": [{"id": n, "size": 77 if n != 31 else None} for n in range(50)]}, indent=1)


def verdict(text):
    try:
        sum(row["size"] for row in json.loads(text)["rows"])
    except TypeError as error:
        return "s" if "NoneType" in str(error) else "d"
    except (ValueError, KeyError):
        return "d"
    return "p"


original = Path("crash.json")
original.write_text(ORIGINAL)
work = Path("reduced/crash.json")

# The first run is killed.
with Reducer("crash.json") as reducer:
    reducer.press("", "Trial 1 ")

# Links that were left in the work folder mustn't lead a write to the original.
for name, make_link in [("smallest.json", os.link), ("candidate.json", os.symlink)]:
    (work / name).unlink()
    make_link(original.resolve(), work / name)

asked = set()
with Reducer("crash.json") as reducer:
    shown = reducer.press("", "Trial 1 ")
    while shown != "Finished":
        candidate = (work / "candidate.json").read_text()
        assert candidate not in asked, candidate
        asked.add(candidate)
        shown = reducer.press(verdict(candidate), f"Trial {len(asked) + 1} ", "Finished")
    reducer.quit()

smallest = (work / "smallest.json").read_text()
assert verdict(smallest) == "s" and len(smallest) < 40, smallest
assert all(smallest[:at] + smallest[at + 1:] in asked for at in range(len(smallest)))
assert original.read_text() == ORIGINAL
print(f"{len(ORIGINAL)} bytes became {smallest!r} in {len(asked)} trials")
