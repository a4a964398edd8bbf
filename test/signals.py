#!/usr/bin/env python3
"""Stops the built program with signals, and checks how it ends and what it leaves."""
import os
import signal
import subprocess
import tempfile
import time
from contextlib import contextmanager
from pathlib import Path

SIGNALS = [signal.SIGINT, signal.SIGTERM, signal.SIGHUP]
SAMPLE = [Path(__file__).parent / "../examples/mesons.txt", "B0", "-p", "0,0,50", "-f", "jsonl"]
ENDLESS = SAMPLE + ["-n", "100000000"]
OLD = b"the events of an earlier run\n"


@contextmanager
def running(arguments):
    def set_signals():
        for each in SIGNALS:
            signal.signal(each, signal.SIG_DFL)

    command = [os.environ["PROGRAM"], *arguments]
    streams = dict(stdout=subprocess.PIPE, stderr=subprocess.PIPE)
    with subprocess.Popen(command, preexec_fn=set_signals, **streams) as run:
        try:
            yield run
        finally:
            run.kill()


def new_folder(files):
    folder = Path(tempfile.mkdtemp(dir="."))
    for name, contents in files.items():
        (folder / name).write_bytes(contents)
    return folder


def files_in(folder):
    return {path.name: path.read_bytes() for path in folder.iterdir()}


def wait_for_hidden_file(folder):
    deadline = time.monotonic() + 20
    while not any(name.startswith(".") for name in os.listdir(folder)):
        assert time.monotonic() < deadline, "the run never began to save"
        time.sleep(0.001)


def expect_quiet_stop(run, sent):
    run.send_signal(sent)
    assert run.wait(timeout=1) == -sent, f"{sent.name} ended it with {run.returncode}"
    assert run.stderr.read() == b"", sent.name


def check_stopped_save(sent):
    folder = new_folder({"ev": OLD})
    with running(ENDLESS + ["-o", folder / "ev"]) as run:
        wait_for_hidden_file(folder)
        expect_quiet_stop(run, sent)
        assert run.stdout.read() == b"", sent.name
    assert files_in(folder) == {"ev": OLD}, f"{sent.name} left {os.listdir(folder)}"


for sent in SIGNALS:
    check_stopped_save(sent)
