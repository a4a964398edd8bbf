#!/usr/bin/env python3
"""Checks that the events and the summary each arrive whole and apart, wherever they're sent."""
import os
import socket
import subprocess
from pathlib import Path

from support import MESONS, PROGRAM, new_folder, run_program, write_table

SAMPLE = [MESONS, "B0", "-n", "3", "-f", "jsonl"]


# Each of these gives the program one kind of standard output, and returns what both streams got.
def into_pipe(options):
    result = run_program(*SAMPLE, *options)
    return result.stdout, result.stderr


def into_file(options):
    with open("printed", "wb") as file:
        result = run_program(*SAMPLE, *options, stdout=file)
    return Path("printed").read_bytes(), result.stderr


def into_socket(options):
    ours, theirs = socket.socketpair()
    with theirs:
        result = run_program(*SAMPLE, *options, stdout=theirs)
    return ours.makefile("rb").read(), result.stderr


EVENTS, SUMMARY = into_pipe([])
assert EVENTS.count(b"\n") == 3 and SUMMARY.startswith(b"3 events of B0")
os.symlink("/dev/stdout", "link")

for into in [into_pipe, into_file, into_socket]:
    assert into([]) == (EVENTS, SUMMARY), into.__name__
    for out in ["/dev/stdout", "/dev/fd/1", "link"]:
        assert into(["-o", out]) == (EVENTS, SUMMARY), f"-o {out}, {into.__name__}"

    assert into(["-o", "/dev/stderr"]) == (SUMMARY, EVENTS), into.__name__
    assert into(["-o", "/dev/null"]) == (SUMMARY, b""), into.__name__
    assert into(["-o", "events"]) == (SUMMARY, b""), into.__name__
    assert Path("events").read_bytes() == EVENTS, into.__name__

# Saving the events replaces this file, so a summary that was printed to it would be lost.
assert into_file(["-o", "printed"]) == (EVENTS, SUMMARY)

# The simulated machine can't write events to standard error, so this case is here.
table = write_table("particle A 5\nparticle g 0\ndecay A 1 g g\nlifetime g 1e25\n")
result = run_program(table, *"g -p 3,0,4 -n 2 -s -7 --detector 1,1 -o /dev/stderr".split())
assert result.stdout == (
    b"2 events of g, seed -7\n\nparticle  count  per event\ng             2     1.0000  stable\n"
)
photon = b"g  m=0  E=5  p=(3, 0, 4)  origin=(0, 0, 0, 0)"
assert result.stderr == b"event 1\n%s\n\nevent 2\n%s\n\n" % (photon, photon)


REFUSAL = b"decay: --out would replace the file that the summary is going to\n"


def check_redirected(setup, out, redirection, is_refused):
    """Either the run is refused and says so in run.txt, or both its outputs can be read."""
    folder = new_folder({"run.txt": b""}).resolve()
    before = (folder / "run.txt").stat()
    line = f'{setup}; "$@" -o {out} {redirection}'
    code = subprocess.run(["sh", "-c", line, "sh", PROGRAM, *SAMPLE], cwd=folder).returncode
    assert code == (2 if is_refused else 0), f"{line} gave {code}"

    files = [path.read_bytes() for path in folder.iterdir() if not path.is_symlink()]
    if is_refused:
        assert os.path.samestat(before, (folder / "run.txt").stat()), line
        assert set(files) == {REFUSAL}, line
    else:
        assert any(EVENTS in each for each in files) and any(SUMMARY in each for each in files), line


LINKS = "ln -s . here; ln -s run.txt link; ln -s /dev/stdout to_stdout"
NAMES = ["run.txt", "./run.txt", "here/run.txt", '"$PWD"/run.txt']
STREAMS = ["/dev/stdout", "/dev/stderr", "/dev/fd/1", "/dev/fd/2", "to_stdout", "link"]
TOGETHER = ["> run.txt 2>&1", ">> run.txt 2>&1", ">> run.txt 2>> run.txt", "> link 2>&1"]
APART = ["> run.txt 2> log", "> log 2> run.txt"]

# Saving the events replaces a file that's named, but never a stream. A link to one is a stream too.
for setup in [LINKS, f"{LINKS}; ln run.txt twin"]:
    for out in NAMES + STREAMS + ["other"]:
        for redirection in TOGETHER + APART:
            check_redirected(setup, out, redirection, out in NAMES and redirection in TOGETHER)
    check_redirected(setup, "run.txt", "> run.txt 2> run.txt", is_refused=True)

# It replaces only that one name of the file, so the summary is safe under another that's still there.
check_redirected("ln run.txt twin", "run.txt", "> twin 2>&1", is_refused=False)
check_redirected("ln run.txt twin", "run.txt", "> run.txt 2> twin", is_refused=False)
check_redirected("ln run.txt twin; exec > twin 2>&1; rm twin", "run.txt", "", is_refused=True)

run_program(*SAMPLE, "-o", "/dev/null", stdout=subprocess.DEVNULL, stderr=subprocess.DEVNULL)
