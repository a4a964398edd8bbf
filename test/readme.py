#!/usr/bin/env python3
"""Checks that README.md's first example runs as it's shown, with its table and its output."""
import subprocess
from textwrap import indent

from support import PROJECT, run_program

README = (PROJECT / "README.md").read_text(encoding="utf-8")


def is_shown(text):
    return f"\n\n{indent(text, '    ')}\n" in README


command = next(line for line in README.splitlines() if line.startswith("    tmp/decay "))
_, table, *arguments = command.split()
assert is_shown((PROJECT / table).read_text()), f"README.md doesn't show {table} as it is"

printed = run_program(PROJECT / table, *arguments, stderr=subprocess.STDOUT).stdout.decode()
assert is_shown(printed), f"README.md doesn't show what its example prints:\n{printed}"
