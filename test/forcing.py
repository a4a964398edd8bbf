#!/usr/bin/env python3
"""Compares the built program's forced runs with those of a table that's been cut down by hand."""
import json
import math
import random
from collections import Counter

from support import MESONS, run_program, write_table


def table_of(lines):
    return write_table("\n".join(" ".join(map(str, line)) for line in lines))


def cut_down(lines, forces):
    """Keeps only the first matching line of each forced parent, with a fraction that isn't 0."""
    wanted = {parent: sorted(daughters) for parent, _, *daughters in map(str.split, forces)}
    kept, found = [], set()
    for line in lines:
        kind, name, _, *daughters = line
        if kind != "decay" or name not in wanted:
            kept.append(line)
        elif name not in found and sorted(daughters) == wanted[name]:
            kept.append([kind, name, line[2] or 1, *daughters])
            found.add(name)
    return kept


def check_same(lines, arguments, forces):
    options = [word for force in forces for word in ["--force", force]]
    forced = run_program(table_of(lines), *arguments.split(), *options, check=False)
    cut = run_program(table_of(cut_down(lines, forces)), *arguments.split(), check=False)
    assert (forced.returncode, forced.stdout) == (cut.returncode, cut.stdout), (lines, forces)
    return forced


# Small tables, in which closed channels, repeated lines, dead ends and cycles are common.
rng, exit_codes = random.Random(1), Counter()
for seed in range(500):
    lines = [["particle", name, mass] for name, mass in zip("ABCde", [9, 4, 2, 1, 0])]
    decays = [
        ["decay", rng.choice("AABC"), rng.choice([0, "1e-60", 0.3, 1, "1e25"])]
        + rng.choices("BCdee", k=rng.randint(2, 3))
        for _ in range(rng.randint(1, 10))
    ]
    chosen = {line[1]: line[3:] for line in rng.choices(decays, k=3)}
    forces = [f"{name} -> {' '.join(rng.sample(its, len(its)))}" for name, its in chosen.items()]
    options = rng.choice(["", "-f jsonl", "--detector 1,2"])
    if seed % 2 or "--detector" in options:
        lines += [["lifetime", "A", 0.3], ["lifetime", "B", 1]]
    result = check_same(lines + decays, f"A -p 1,-2,3 -n 20 -s {seed} {options}", forces)
    exit_codes[result.returncode] += 1
assert set(exit_codes) == {0, 1} and min(exit_codes.values()) > 50, exit_codes

# This is README.md's chain, and its way of finding the odds.
text = MESONS.read_text()
mesons = [words for line in text.splitlines() if (words := line.partition("#")[0].split())]
chain = ["B0 -> J/psi K0S", "J/psi -> mu+ mu-", "K0S -> pi+ pi-"]
result = check_same(mesons, "B0 -p 0,0,50 -n 10000 -f jsonl", chain)
events = [json.loads(line)["particles"] for line in result.stdout.splitlines()]
names = Counter(" ".join(particle["name"] for particle in particles) for particles in events)
assert names == {"B0 J/psi K0S mu+ mu- pi+ pi-": 10_000}, names
rows = [row.split() for row in result.stderr.decode().splitlines() if row.endswith("  forced")]
odds = math.prod(float(row[-4].rstrip("%")) / 100 for row in rows)
assert f"{odds:.2%}" == "0.23%", rows

# A chain that's 20,000 decays long, with every one of them forced.
ladder, forces = [["particle", "g", 0], ["particle", "L0", 1000]], []
for level in range(1, 20_001):
    name, below = f"L{level}", f"L{level - 1}"
    ladder += [["particle", name, f"1000.{level:05}"]]
    ladder += [["decay", name, 1, "g", "g"], ["decay", name, 0, below, "g"]]
    forces.append(f"{name} -> g {below}")
result = check_same(ladder, "L20000 -p 1,2,3 -f jsonl", forces)
assert len(json.loads(result.stdout)["particles"]) == 40_001
