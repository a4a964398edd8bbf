#!/usr/bin/env python3
"""Checks that the events and the summary each arrive whole and apart, wherever they're sent."""
import os
import socket
import subprocess
from pathlib import Path

TABLE = Path(__file__).parent / "../examples/mesons.txt"
COMMAND = [os.environ["PROGRAM"], TABLE, "B0", "-n", "3", "-f", "jsonl"]


def run(options, stdout):
    return subprocess.run(COMMAND + options, stdout=stdout, stderr=subprocess.PIPE, check=True)


# Each of these gives the program one kind of standard output, and returns what both streams got.
def into_pipe(options):
    result = run(options, subprocess.PIPE)
    return result.stdout, result.stderr


def into_file(options):
    with open("printed", "wb") as file:
        result = run(options, file)
    return Path("printed").read_bytes(), result.stderr


def into_socket(options):
    ours, theirs = socket.socketpair()
    with theirs:
        result = run(options, theirs)
    return ours.makefile("rb").read(), result.stderr


EVENTS, SUMMARY = into_pipe([])
assert EVENTS.count(b"\n") == 3 and SUMMARY.startswith(b"3 events of B0")
os.symlink("/dev/stdout", "link")

for into in [into_pipe, into_file, into_socket]:
    assert into([]) == (EVENTS, SUMMARY), into.__name__
    for out in ["/dev/stdout", "/dev/fd/1", "link"]:
        assert into(["-o", out]) == (EVENTS, SUMMARY), f"-o {out}, {into.__name__}"

    assert into(["-o", "/dev/stderr"]) == (SUMMARY, EVENTS), into.__name__
    assert into(["-o", "/dev/null"]) == (SUMMARY, b""), into.__name__
    assert into(["-o", "events"]) == (SUMMARY, b""), into.__name__
    assert Path("events").read_bytes() == EVENTS, into.__name__

# Saving the events replaces this file, so a summary that was printed to it would be lost.
assert into_file(["-o", "printed"]) == (EVENTS, SUMMARY)


def shell(line):
    return subprocess.run(["sh", "-c", f'"$@" {line}', "sh", *COMMAND]).returncode


# Here standard error is replaced too, so the summary has nowhere to go.
REFUSAL = b"decay: --out would replace the file that the summary is going to\n"
for redirection in ["> run.txt 2>&1", ">> run.txt 2>&1", "> run.txt 2> run.txt"]:
    Path("run.txt").write_bytes(b"")
    assert shell(f"-o run.txt {redirection}") == 2, redirection
    assert Path("run.txt").read_bytes() == REFUSAL, redirection
