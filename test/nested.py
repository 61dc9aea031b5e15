#!/usr/bin/env python3
"""Plays the tester with --nested, on JSON that only crashes while it keeps its shape."""
import json
from pathlib import Path

from terminal import Reducer

SMALLEST = '{"orders":[{"items":[{"qty":null}]}]}'

orders = [{"id": n, "items": [{"sku": "A", "qty": 1} for _ in range(3)]} for n in range(60)]
orders[41]["items"][1]["qty"] = None


def crashes(text):
    try:
        orders = json.loads(text)["orders"]
        return None in [item["qty"] for order in orders for item in order["items"]]
    except (ValueError, KeyError, TypeError):
        return False


def reduce(name, original):
    """Returns the trials that it took to reach the smallest text, and to finish."""
    Path(name).write_text(original)
    work = Path("reduced") / name
    asked, to_reach = set(), None
    with Reducer(name, "--nested") as reducer:
        shown = reducer.press("", "Trial 1 ")
        while shown != "Finished":
            candidate = (work / "candidate.json").read_text()
            assert candidate not in asked, candidate
            asked.add(candidate)
            if candidate == SMALLEST:
                to_reach = len(asked)
            key = "s" if crashes(candidate) else "d"
            shown = reducer.press(key, f"Trial {len(asked) + 1} ", "Finished")
        reducer.press("", "every unprotected item, line and character was tried.")
        reducer.quit()

    assert (work / "smallest.json").read_text() == SMALLEST
    print(f"{name}: smallest after {to_reach} trials, finished after {len(asked)}")
    return to_reach, len(asked)


compact = json.dumps({"orders": orders}, separators=(",", ":"))
assert len(compact) == 4805
to_reach, to_finish = reduce("compact.json", compact)
assert to_reach <= 40 and to_finish <= 150

_, to_finish = reduce("indented.json", json.dumps({"orders": orders}, indent=2))
assert to_finish <= 300
