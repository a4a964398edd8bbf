#!/usr/bin/env python3
"""Kills the built program as it saves, and checks which files a later run removes.

The names of hidden files all come from real runs. So this fails if Stet ever names them, or marks
them as in use, in another way than src/hidden_files.stet expects.
"""
import os
import random
import signal
import subprocess
from concurrent.futures import ThreadPoolExecutor
from contextlib import ExitStack, contextmanager
from pathlib import Path

from support import CROWD, PROGRAM, new_folder, run_program, wait_until, write_table

TABLE = write_table(CROWD)
COMMAND = [PROGRAM, TABLE]
EVENT = "event 1\na  m=1  E=1  p=(0, 0, 0)\n\n"


def names_in(folder):
    return set(os.listdir(folder))


def locked_files(run, folder):
    """Returns the names in the folder that the run has locked, as it does a file that it saves."""
    fds = Path(f"/proc/{run.pid}/fd")
    try:
        held = [fd for fd in fds.iterdir() if "lock:" in (fds / "../fdinfo" / fd.name).read_text()]
        paths = [fd.readlink() for fd in held]
    except FileNotFoundError:  # It closed a file meanwhile.
        return []
    return [path.name for path in paths if path.parent == folder]


@contextmanager
def saving(out):
    """Gives the name of the hidden file of a run that's suspended, and kills that run afterwards."""
    folder = out.resolve().parent
    with subprocess.Popen([*COMMAND, "A", "-o", out]) as run:
        try:
            [name] = wait_until(lambda: locked_files(run, folder), "the run never began to save")
            run.send_signal(signal.SIGSTOP)
            yield name
        finally:
            run.kill()


def start(stack, out, count):
    return [stack.enter_context(saving(out)) for _ in range(count)]


def kill_overlapping(out, count):
    with ExitStack() as stack:
        return start(stack, out, count)


def complete(out):
    assert run_program(TABLE, "a", "-o", out).stderr == b""
    assert out.read_text() == EVENT


def expect_names(folder, expected):
    found = names_in(folder)
    assert found == set(expected), f"left {found - set(expected)}, lost {set(expected) - found}"


def check_overlapping_kills(name):
    folder = new_folder()
    kill_overlapping(folder / name, 3)
    complete(folder / name)
    expect_names(folder, [name])


def check_link_and_bare_name():
    folder, link = new_folder(), new_folder() / "link"
    link.symlink_to(".." / folder / "ev")
    kill_overlapping(folder / "ev", 3)
    complete(link)
    expect_names(folder, ["ev"])

    kill_overlapping(link, 3)
    run_program(TABLE, "a", "-o", "ev", cwd=folder)
    expect_names(folder, ["ev"])


# Runs for names that are alike start together. Some are then killed, and the rest are still going.
def check_drawn_runs(rng):
    folder, kept = new_folder(), set()
    name, *others = rng.choice([["ev", "EV", "ev.txt", ".ev"], ["x" * 240 + end for end in "abc"]])
    with ExitStack() as going:
        with ExitStack() as killed:
            for each in rng.choices([name] * 4 + others, k=12):
                stack = rng.choice([going, killed, killed])
                hidden = stack.enter_context(saving(folder / each))
                if stack is going or each != name:
                    kept.add(hidden)
        inodes = {hidden: (folder / hidden).stat().st_ino for hidden in kept}
        complete(folder / name)
        expect_names(folder, kept | {name})
        assert inodes == {hidden: (folder / hidden).stat().st_ino for hidden in kept}


def check_users_files():
    folder = new_folder()
    _, second = kill_overlapping(folder / "ev", 2)

    def numbered(number):
        return second.replace("-2.", f"-{number}.")

    mine = [".ev.mine-2.saving~", ".ev.0123456789abcdef-2.saving~", second.replace(".ev", ".e")]
    mine += [second[1:], second[:-1], second + ".bak", "x" + second, second.upper()]
    mine += map(numbered, ["", "0", "1", "02", "+2", "-2", "2x", "2-2", "20270107", "9" * 30])
    for name in mine:
        (folder / name).write_text("mine")
    (folder / numbered(3)).mkdir()
    (folder / numbered(4)).symlink_to(mine[0])
    os.mkfifo(folder / numbered(5))

    complete(folder / "ev")
    expect_names(folder, ["ev", *mine, *map(numbered, [3, 4, 5])])
    assert all((folder / name).read_text() == "mine" for name in mine)


# There are far more files than a run may have open, with gaps between their numbers.
def check_many():
    folder = new_folder()
    _, second = kill_overlapping(folder / "ev", 2)
    for number in [*range(100, 3000), 999_999]:
        (folder / second.replace("-2.", f"-{number}.")).touch()
    limited = ["sh", "-c", 'ulimit -n 64; exec "$@"', "sh", *COMMAND]
    subprocess.run([*limited, "a", "-o", folder / "ev"], capture_output=True, check=True)
    expect_names(folder, ["ev"])


# A killed run keeps its file until it has exited, which can take a while on a slow disk. The files
# of the others go first, since the new events may need their room.
def check_slow_exit():
    folder = new_folder()
    with ExitStack() as exiting, ExitStack() as killed:
        start(exiting, folder / "ev", 2)
        *_, last = start(killed, folder / "ev", 3)
        killed.close()
        command = [*COMMAND, "a", "-n", "3000000", "-o", folder / "ev"]
        with subprocess.Popen(command, stdout=subprocess.DEVNULL) as run:
            try:
                wait_until(lambda: last not in names_in(folder), "a killed run's file stayed")
                run.send_signal(signal.SIGSTOP)
                assert "ev" not in names_in(folder)
                exiting.close()
            finally:
                run.send_signal(signal.SIGCONT)
    assert run.returncode == 0
    expect_names(folder, ["ev"])


# Each run cleans up while others are creating, writing and renaming their files.
def check_runs_at_once():
    folder = new_folder()
    kill_overlapping(folder / "ev", 10)
    with ThreadPoolExecutor(8) as pool:
        list(pool.map(complete, [folder / "ev"] * 400))
    expect_names(folder, ["ev"])


# A long name is cut short in the hidden file's, at or inside a character.
LONG_NAMES = ["x" * size + "😀" * 8 for size in range(218, 223)] + ["x" * 222, "\udc80" * 255]
for name in ["ev.txt", "B0 Events.TXT", ".ev-2.saving~", "É\udcff", *LONG_NAMES]:
    check_overlapping_kills(name)

for seed in range(20):
    check_drawn_runs(random.Random(seed))

check_link_and_bare_name()
check_users_files()
check_many()
check_slow_exit()
check_runs_at_once()
