#!/usr/bin/env python3
"""Checks that the built program's long runs are the first version's, to the last digit.

If this fails, users' samples have changed (rule 6 in NOTES.md), so mend the code and don't record
them again. A new toolchain can do it too, since its random choices and its ln, exp, sin and cos
aren't promised to stay the same.
"""
import hashlib

from support import PROJECT, run_program, write_table

TABLE = PROJECT / "src/golden/table.txt"

# Each run's arguments, and the first half of its output's SHA-256.
RUNS = {
    "A -n 70000": "00976fa1921a14eb0d9e94b73af29e3a",
    "A -n 5000 -s 7 -p 1,-2,30": "5f5a0d569ce254326897e39500789dc0",
    "A -n 1000 -s -9223372036854775808 -p 1e25,0,-1e20": "7fb3cacda43717b028e0f2598366b1db",
    "B -n 1000 -s 9223372036854775807": "1f8b38ec4449037dc5d6a7c1bee5d61d",
}

# These runs add LIFETIMES to the table. They're from the first version that had lifetimes.
LIFETIMES = "lifetime A 0.5\nlifetime B 2\n"
TIMED_RUNS = {
    "A -n 5000 -s 7 -p 1,-2,30": "99ea94d006a8ef20da376c10eefa44da",
    "A -n 5000 -s 7 -p 1,-2,30 --detector 1,5": "ca8cb26fadf67df58fe2295645d21d0b",
}

timed = write_table(TABLE.read_text() + LIFETIMES)
for table, runs in [(TABLE, RUNS), (timed, TIMED_RUNS)]:
    for arguments, expected in runs.items():
        events = run_program(table, *arguments.split(), "-f", "jsonl").stdout
        digest = hashlib.sha256(events).hexdigest()[:32]
        assert digest == expected, f"the events of {table} {arguments} changed"
