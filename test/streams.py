#!/usr/bin/env python3
"""Checks that the events and the summary each arrive whole and apart, wherever they're sent."""
import os
import socket
import subprocess
from pathlib import Path

from support import MESONS, run_program, write_table

SAMPLE = [MESONS, "B0", "-n", "3", "-f", "jsonl"]


# Each of these gives the program one kind of standard output, and returns what both streams got.
def into_pipe(options):
    result = run_program(*SAMPLE, *options)
    return result.stdout, result.stderr


def into_file(options):
    with open("printed", "wb") as file:
        result = run_program(*SAMPLE, *options, stdout=file)
    return Path("printed").read_bytes(), result.stderr


def into_socket(options):
    ours, theirs = socket.socketpair()
    with theirs:
        result = run_program(*SAMPLE, *options, stdout=theirs)
    return ours.makefile("rb").read(), result.stderr


EVENTS, SUMMARY = into_pipe([])
assert EVENTS.count(b"\n") == 3 and SUMMARY.startswith(b"3 events of B0")
os.symlink("/dev/stdout", "link")

for into in [into_pipe, into_file, into_socket]:
    assert into([]) == (EVENTS, SUMMARY), into.__name__
    for out in ["/dev/stdout", "/dev/fd/1", "link"]:
        assert into(["-o", out]) == (EVENTS, SUMMARY), f"-o {out}, {into.__name__}"

    assert into(["-o", "/dev/stderr"]) == (SUMMARY, EVENTS), into.__name__
    assert into(["-o", "/dev/null"]) == (SUMMARY, b""), into.__name__
    assert into(["-o", "events"]) == (SUMMARY, b""), into.__name__
    assert Path("events").read_bytes() == EVENTS, into.__name__

# Saving the events replaces this file, so a summary that was printed to it would be lost.
assert into_file(["-o", "printed"]) == (EVENTS, SUMMARY)

# A device is never replaced, so both outputs may be thrown away there.
run_program(*SAMPLE, "-o", "/dev/null", stdout=subprocess.DEVNULL, stderr=subprocess.DEVNULL)

# The simulated machine can't write events to standard error, so this case is here.
table = write_table("particle A 5\nparticle g 0\ndecay A 1 g g\nlifetime g 1e25\n")
result = run_program(table, *"g -p 3,0,4 -n 2 -s -7 --detector 1,1 -o /dev/stderr".split())
assert result.stdout == (
    b"2 events of g, seed -7\n\nparticle  count  per event\ng             2     1.0000  stable\n"
)
photon = b"g  m=0  E=5  p=(3, 0, 4)  origin=(0, 0, 0, 0)"
assert result.stderr == b"event 1\n%s\n\nevent 2\n%s\n\n" % (photon, photon)
