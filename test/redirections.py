#!/usr/bin/env python3
"""Checks that --out is refused just when it would replace the file that a shell gave the summary."""
import os
import subprocess

from support import MESONS, PROGRAM, new_folder, run_program

SAMPLE = [MESONS, "B0", "-n", "3", "-f", "jsonl"]
PLAIN = run_program(*SAMPLE)
EVENTS, SUMMARY = PLAIN.stdout, PLAIN.stderr
assert EVENTS.count(b"\n") == 3 and SUMMARY.startswith(b"3 events of B0")

REFUSAL = b"decay: --out would replace the file that the summary is going to\n"


def check_redirected(setup, out, redirection, is_refused):
    """Either the run is refused and says so in run.txt, or both its outputs can be read."""
    folder = new_folder({"run.txt": b""}).resolve()
    before = (folder / "run.txt").stat()
    line = f'{setup}; "$@" -o {out} {redirection}'
    code = subprocess.run(["sh", "-c", line, "sh", PROGRAM, *SAMPLE], cwd=folder).returncode
    assert code == (2 if is_refused else 0), f"{line} gave {code}"

    files = [path.read_bytes() for path in folder.iterdir() if not path.is_symlink()]
    if is_refused:
        assert os.path.samestat(before, (folder / "run.txt").stat()), line
        assert set(files) == {REFUSAL}, line
    else:
        assert any(EVENTS in each for each in files) and any(SUMMARY in each for each in files), line


LINKS = "ln -s . here; ln -s run.txt link; ln -s /dev/stdout to_stdout"
NAMES = ["run.txt", "./run.txt", "here/run.txt", '"$PWD"/run.txt']
STREAMS = ["/dev/stdout", "/dev/stderr", "/dev/fd/1", "/dev/fd/2", "to_stdout", "link"]
TOGETHER = ["> run.txt 2>&1", ">> run.txt 2>&1", ">> run.txt 2>> run.txt", "> link 2>&1"]
APART = ["> run.txt 2> log", "> log 2> run.txt"]

# Saving the events replaces a file that's named, but never a stream. A link to one is a stream too.
for setup in [LINKS, f"{LINKS}; ln run.txt twin"]:
    for out in NAMES + STREAMS + ["other"]:
        for redirection in TOGETHER + APART:
            check_redirected(setup, out, redirection, out in NAMES and redirection in TOGETHER)
    check_redirected(setup, "run.txt", "> run.txt 2> run.txt", is_refused=True)

# It replaces only that one name of the file, so the summary is safe under another that's still there.
check_redirected("ln run.txt twin", "run.txt", "> twin 2>&1", is_refused=False)
check_redirected("ln run.txt twin", "run.txt", "> run.txt 2> twin", is_refused=False)
check_redirected("ln run.txt twin; exec > twin 2>&1; rm twin", "run.txt", "", is_refused=True)
