#!/usr/bin/env python3
"""Compares the built program's runs with and without a detector."""
import json
import math
from collections import Counter
from fractions import Fraction

from support import MESONS, PROJECT, run_program, write_table

TIMED = PROJECT / "examples/mesons_with_lifetimes.txt"


def events_and_rows(table, arguments):
    """Returns a run's events, and the words of each row of its summary."""
    result = run_program(table, *arguments.split(), "-f", "jsonl")
    events = [json.loads(line)["particles"] for line in result.stdout.splitlines()]
    return events, [row.split() for row in result.stderr.decode().splitlines()]


def without_flight(particle):
    return {key: value for key, value in particle.items() if key not in ["origin", "lived"]}


def seen_by(radius, half_length, whole):
    """Returns what the detector should see of an event, going by exact arithmetic."""
    ids, decayed = {}, set()
    for particle in whole:
        if particle["parent"] is not None and particle["parent"] not in decayed:
            continue
        ids[particle["id"]] = len(ids)
        if particle["daughters"]:
            _, x, y, z = map(Fraction, whole[particle["daughters"][0]]["origin"])
            if x**2 + y**2 <= radius**2 and abs(z) <= half_length:
                decayed.add(particle["id"])

    return [
        {
            **whole[old],
            "id": new,
            "parent": ids.get(whole[old]["parent"]),
            "daughters": [ids[at] for at in whole[old]["daughters"] if at in ids],
            "lived": whole[old]["lived"] if old in decayed else None,
            "escaped": bool(whole[old]["daughters"]) and old not in decayed,
        }
        for old, new in ids.items()
    ]


def check_summary(rows, events):
    counts, escapes, decays = Counter(), Counter(), Counter()
    for particles in events:
        for particle in particles:
            name = particle["name"]
            counts[name] += 1
            if particle["escaped"]:
                escapes[name] += 1
            if particle["daughters"]:
                decays[(name, "->", *(particles[at]["name"] for at in particle["daughters"]))] += 1

    species = rows[3 : rows.index([], 3)]
    assert {row[0]: int(row[1]) for row in species} == counts
    assert {row[0]: int(row[-2]) for row in species if row[-1] == "escaped"} == escapes
    taken = [row for row in rows if "->" in row and row[-1] != "0"]
    assert {tuple(row[:-4]): int(row[-1]) for row in taken} == decays


for arguments in ["B0 -p 0,0,50 -n 2000 -s 7", "B0 -p 1,2,-3 -n 2000 -s -1"]:
    plain, plain_rows = events_and_rows(MESONS, arguments)
    whole, whole_rows = events_and_rows(TIMED, arguments)
    assert [list(map(without_flight, particles)) for particles in whole] == plain
    assert whole_rows == plain_rows

    for size in ["1000,1000", "0.1,5", "5,0.1", "1e-60,1e-60", "1e25,1e25"]:
        seen, rows = events_and_rows(TIMED, f"{arguments} --detector {size}")
        assert seen == [seen_by(*map(Fraction, size.split(",")), each) for each in whole], size
        check_summary(rows, seen)

# A beam thins out as exp(-distance / mean flight). This allows four standard deviations.
beam, _ = events_and_rows(TIMED, "K0S -p 0,0,15 -n 20000 --detector 1,1000")
share = math.exp(-1000 / (26.84 * 15 / 0.497611))
escaped = sum(particles[0]["escaped"] for particles in beam)
assert abs(escaped - share * len(beam)) < 4 * math.sqrt(len(beam) * share * (1 - share)), escaped

# A tree of 32,767 particles, of which the detector loses a part.
lines = [f"particle T{level} {3**level}\nlifetime T{level} 1" for level in range(15)]
lines += [f"decay T{level + 1} 1 T{level} T{level}" for level in range(14)]
tree = write_table("\n".join(lines))
[whole], _ = events_and_rows(tree, "T14")
[seen], rows = events_and_rows(tree, "T14 --detector 100,100")
assert seen == seen_by(100, 100, whole) and 1000 < len(seen) < len(whole), len(seen)
check_summary(rows, [seen])
