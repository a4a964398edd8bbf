#!/usr/bin/env python3
"""Kills the built program as it saves, and checks which files a later run removes."""
import os
import subprocess
import tempfile
import time
from contextlib import contextmanager
from pathlib import Path

# One decay of A would take far longer than this test, and the events of a have no decay at all.
TABLE = Path("crowd").resolve()
TABLE.write_text("particle A 5000\nparticle a 1\ndecay A 1" + " a" * 2000)
COMMAND = [os.environ["PROGRAM"], TABLE]


def new_folder():
    return Path(tempfile.mkdtemp(dir="."))


def names_in(folder):
    return set(os.listdir(folder))


@contextmanager
def saving(out):
    """Gives the name of the hidden file of a run that's going on, and kills that run afterwards."""
    folder = out.resolve().parent
    before, deadline = names_in(folder), time.monotonic() + 20
    with subprocess.Popen([*COMMAND, "A", "-o", out]) as run:
        try:
            while not (added := names_in(folder) - before):
                assert time.monotonic() < deadline, "the run never began to save"
                time.sleep(0.001)
            yield added.pop()
        finally:
            run.kill()


def complete(out):
    result = subprocess.run([*COMMAND, "a", "-o", out], capture_output=True)
    assert (result.returncode, result.stderr) == (0, b""), result
    assert out.read_text() == "event 1\na  m=1  E=1  p=(0, 0, 0)\n\n"


def check_overlapping_kills():
    folder = new_folder()
    with saving(folder / "ev.txt"), saving(folder / "ev.txt"):
        pass
    complete(folder / "ev.txt")
    assert names_in(folder) == {"ev.txt"}, f"running again left {names_in(folder)}"


check_overlapping_kills()
