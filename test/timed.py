"""Times the built program's steps, for the large*.py scripts beside this file."""
import os
import time
from pathlib import Path

from terminal import Reducer


class Timed(Reducer):
    """Runs on the file `name`, whose work is at `trial`. Starting counts as a step.

    No step may take `limit` seconds. That's generous, since the gate runs scripts side by side, maybe
    on a slow machine. Set STEP_LIMIT to try another.
    """

    def __init__(self, name, *options, limit=10, trial=1):
        self.name, self.trial, self.slowest = name, trial, 0
        self.work = Path("reduced") / name
        self.limit = float(os.environ.get("STEP_LIMIT", limit))
        started = time.monotonic()
        super().__init__(name, *options)
        self.step("", f"Trial {trial} ", started=started)

    def __exit__(self, *failure):
        super().__exit__(*failure)
        print(f"{self.name}: slowest step {self.slowest:.2f} s")
        assert self.slowest < self.limit

    def step(self, keys, *expected, started=None):
        """Like `press`, but timed."""
        started = started or time.monotonic()
        shown = self.press(keys, *expected)
        self.slowest = max(self.slowest, time.monotonic() - started)
        return shown

    def answer(self, key):
        """Gives a verdict or a skip, and returns "Finished" if no trial follows."""
        self.trial += 1
        return self.step(key, f"Trial {self.trial} ", "Finished")

    def read(self, file):
        return (self.work / file).read_bytes()
