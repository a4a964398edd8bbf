#!/usr/bin/env python3
"""Stops the built program with signals, and checks how it ends and what it leaves."""
import multiprocessing
import os
import resource
import select
import signal
import subprocess
import time
from contextlib import contextmanager

from support import CROWD, MESONS, PROGRAM, new_folder, wait_until, write_table

BATCH_SIGNALS = [signal.SIGXCPU, signal.SIGUSR1, signal.SIGUSR2]
SIGNALS = [signal.SIGINT, signal.SIGTERM, signal.SIGHUP, *BATCH_SIGNALS]
SAMPLE = [MESONS, "B0", "-p", "0,0,50", "-f", "jsonl"]
ENDLESS = SAMPLE + ["-n", "100000000"]
OLD = b"the events of an earlier run\n"

TABLE = write_table(CROWD)
SLOW = [TABLE, "A", "-n", "100"]
STABLE = [TABLE, "a", "-n", "100000000"]

resource.setrlimit(resource.RLIMIT_CORE, (0, 0))  # SIGXCPU would dump core.


@contextmanager
def running(arguments, ignored=(), stdout=subprocess.PIPE):
    def set_signals():
        for each in SIGNALS:
            signal.signal(each, signal.SIG_IGN if each in ignored else signal.SIG_DFL)

    command = [PROGRAM, *arguments]
    streams = dict(stdout=stdout, stderr=subprocess.PIPE)
    with subprocess.Popen(command, preexec_fn=set_signals, **streams) as run:
        try:
            yield run
        finally:
            run.kill()


def files_in(folder):
    return {path.name: path.read_bytes() for path in folder.iterdir()}


def wait_for_hidden_file(folder):
    wait_until(lambda: any(folder.glob(".*")), "the run never began to save")


def wait_until_full(pipe):
    assert select.select([pipe], [], [], 20)[0], "the run never began to write"
    time.sleep(0.1)


def send_until_exit(run, sent):
    def has_ended_after_signal():
        run.send_signal(sent)  # This does nothing once the run has ended.
        return run.poll() is not None

    wait_until(has_ended_after_signal, "the run never ended")


def expect_quiet_stop(run, sent):
    run.send_signal(sent)
    assert run.wait(timeout=1) == -sent, f"{sent.name} ended it with {run.returncode}"
    assert run.stderr.read() == b"", sent.name


# Returns the file, the summary and the duration of a run that's left alone.
def undisturbed(arguments):
    folder, start = new_folder(), time.monotonic()
    with running(arguments + ["-o", folder / "ev"]) as run:
        summary, _ = run.communicate()
    assert run.returncode == 0
    return files_in(folder), summary, time.monotonic() - start


def check_stopped_save(sent, arguments, files):
    folder = new_folder(files)
    with running(arguments + ["-o", folder / "ev"]) as run:
        wait_for_hidden_file(folder)
        time.sleep(0.05)
        expect_quiet_stop(run, sent)
        assert run.stdout.read() == b"", sent.name
    assert files_in(folder) == files, f"{sent.name} left {os.listdir(folder)}"


# This is the limit that `ulimit -St 1` sets.
def check_cpu_limit():
    folder = new_folder({"ev": OLD})
    with running(SLOW + ["-o", folder / "ev"]) as run:
        _, hard = resource.getrlimit(resource.RLIMIT_CPU)
        resource.prlimit(run.pid, resource.RLIMIT_CPU, (1, hard))
        assert run.communicate(timeout=60) == (b"", b"")
    assert run.returncode == -signal.SIGXCPU, run.returncode
    assert files_in(folder) == {"ev": OLD}, f"a CPU limit left {os.listdir(folder)}"


def check_save_through_link(sent, files):
    folder, link = new_folder(files), new_folder() / "link"
    link.symlink_to(folder.resolve() / "ev")
    with running(ENDLESS + ["-o", link]) as run:
        wait_for_hidden_file(folder)
        expect_quiet_stop(run, sent)
    assert files_in(folder) == files and os.listdir(link.parent) == ["link"], sent.name


def check_save_over_stdout(sent):
    folder = new_folder({"ev": OLD})
    with open(folder / "ev", "ab") as file:
        with running(ENDLESS + ["-o", folder / "ev"], stdout=file) as run:
            wait_for_hidden_file(folder)
            expect_quiet_stop(run, sent)
    assert files_in(folder) == {"ev": OLD}, sent.name


def check_repeated_signal(sent):
    folder = new_folder()
    with running(SLOW + ["-o", folder / "ev"]) as run:
        wait_for_hidden_file(folder)
        send_until_exit(run, sent)
    assert run.returncode == -sent and files_in(folder) == {}, sent.name


# The signals come closest together near the end, where the file is replaced.
def check_any_moment(sent):
    arguments = SAMPLE + ["-n", "1000"]
    whole, summary, duration = undisturbed(arguments)
    for percent in [*range(0, 70, 5), *range(70, 120)]:
        folder = new_folder({"ev": OLD})
        with running(arguments + ["-o", folder / "ev"]) as run:
            time.sleep(duration * percent / 100)
            run.send_signal(sent)
            printed, errors = run.communicate(timeout=20)
        assert errors == b"", errors
        assert (run.returncode, files_in(folder), printed) in [
            (-sent, {"ev": OLD}, b""),
            (-sent, whole, b""),
            (-sent, whole, summary),
            (0, whole, summary),
        ], f"{sent.name} at {percent}% gave {run.returncode} and left {os.listdir(folder)}"
        (folder / "ev").unlink()


def stop_one_run(sent):
    folder = new_folder()
    with running(ENDLESS + ["-o", folder / "ev"]) as run:
        wait_for_hidden_file(folder)
        run.send_signal(sent)
        assert run.communicate(timeout=20) == (b"", b""), sent.name
    assert run.returncode == -sent, f"{sent.name} ended it with {run.returncode}"
    folder.rmdir()  # This fails unless it's empty.


# See `run_into_cpu_limit` in src/stopping.stet. Without it, a few of these runs exit with 152.
def check_many_stops(sent):
    with multiprocessing.get_context("fork").Pool(4) as pool:
        pool.map(stop_one_run, [sent] * 5000)


# nohup starts a run with SIGHUP ignored, and a script's `&` does the same for Ctrl-C.
def check_ignored_signal(sent):
    arguments = SAMPLE + ["-n", "5000"]
    whole, summary, _ = undisturbed(arguments)
    folder = new_folder({"ev": OLD})
    with running(arguments + ["-o", folder / "ev"], ignored=[sent]) as run:
        send_until_exit(run, sent)
        assert run.returncode == 0 and run.stdout.read() == summary, sent.name
    assert files_in(folder) == whole, sent.name

    for other in set(SIGNALS) - {sent}:
        with running(ENDLESS + ["-o", folder / "ev"], ignored=[sent]) as run:
            wait_for_hidden_file(folder)
            expect_quiet_stop(run, other)
        assert files_in(folder) == whole, other.name


# The run is sent all that it ignores first, so it would end by one of those if it heeded any.
def check_only_heeded_signal(sent):
    folder, ignored = new_folder(), set(SIGNALS) - {sent}
    with running(SLOW + ["-o", folder / "ev"], ignored=ignored) as run:
        wait_for_hidden_file(folder)
        for each in ignored:
            run.send_signal(each)
        time.sleep(0.1)
        expect_quiet_stop(run, sent)
    assert files_in(folder) == {}, f"{sent.name} left {os.listdir(folder)}"


def check_unread_stdout(sent, options):
    with running(ENDLESS + options) as run:
        wait_until_full(run.stdout)
        expect_quiet_stop(run, sent)


def check_unread_named_pipe(sent):
    pipe = new_folder() / "pipe"
    os.mkfifo(pipe)
    with running(ENDLESS + ["-o", pipe]) as run:
        time.sleep(0.1)  # It waits for a reader to open the pipe.
        expect_quiet_stop(run, sent)
    with running(ENDLESS + ["-o", pipe]) as run, open(pipe, "rb") as reader:
        wait_until_full(reader)
        expect_quiet_stop(run, sent)


def check_reader_leaves(options):
    with running(ENDLESS + options) as run:
        run.stdout.readline()
        run.stdout.close()
        assert run.wait(timeout=20) == -signal.SIGPIPE and run.stderr.read() == b"", run.returncode


check_cpu_limit()

for options in [[], ["-o", "/dev/stdout"]]:
    check_reader_leaves(options)
    for sent in SIGNALS:
        check_unread_stdout(sent, options)

for sent in SIGNALS:
    check_unread_named_pipe(sent)
    for files in [{"ev": OLD}, {}]:
        check_stopped_save(sent, ENDLESS, files)
        check_stopped_save(sent, SLOW, files)
        check_stopped_save(sent, STABLE, files)
        check_save_through_link(sent, files)
    check_save_over_stdout(sent)
    check_repeated_signal(sent)
    check_any_moment(sent)
    check_ignored_signal(sent)
    check_only_heeded_signal(sent)

check_many_stops(signal.SIGXCPU)
