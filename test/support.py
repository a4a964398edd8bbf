"""What the scripts in this folder share. Each starts in an empty folder of its own."""
import os
import subprocess
import tempfile
import time
from pathlib import Path

PROGRAM = os.environ["PROGRAM"]
PROJECT = Path(__file__).resolve().parent.parent
MESONS = PROJECT / "examples/mesons.txt"

# One decay of A would take far longer than any test, and the events of a have no decay at all.
CROWD = "particle A 5000\nparticle a 1\ndecay A 1" + " a" * 2000


def run_program(*arguments, check=True, stdout=subprocess.PIPE, stderr=subprocess.PIPE, cwd=None):
    """Runs the built program to its end. Unless `check` is false, it has to succeed."""
    result = subprocess.run([PROGRAM, *arguments], stdout=stdout, stderr=stderr, cwd=cwd)
    assert result.returncode == 0 or not check, (arguments, result.returncode, result.stderr)
    return result


def write_table(text):
    """Saves the script's one table, in place of any earlier one, and returns its whole path."""
    path = Path("table").resolve()
    path.write_text(text)
    return path


def new_folder(files=None):
    """Makes a folder with these files, which map each name to its bytes."""
    folder = Path(tempfile.mkdtemp(dir="."))
    for name, contents in (files or {}).items():
        (folder / name).write_bytes(contents)
    return folder


def wait_until(condition, complaint):
    """Returns the condition's first true result, or fails after 20 seconds."""
    deadline = time.monotonic() + 20
    while not (result := condition()):
        assert time.monotonic() < deadline, complaint
        time.sleep(0.001)
    return result
