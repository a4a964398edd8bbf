#!/usr/bin/env python3
"""Checks the built program's JSON events in exact arithmetic, on hard tables and on large ones."""
import json
import re
from fractions import Fraction

from support import run_program, write_table

CASCADE = """
particle top 172.5
particle near 1.000000000001
particle half 0.5
particle e 0.000511
particle nu 1e-11
particle g 0
decay top 1 near near e nu g
decay top 1 near g
decay top 5 top e
decay near 1 half half
decay near 1 half half nu
decay half 1 e e g
decay half 1 g g
""".splitlines()

TIMED_CASCADE = CASCADE + ["lifetime top 0.3", "lifetime near 0.02", "lifetime e 5"]

TREE_LINE = re.compile(
    r"(\S+)  m=(\S+)  E=(\S+)  p=\((\S+), (\S+), (\S+)\)"
    r"(?:  origin=\((\S+), (\S+), (\S+), (\S+)\)(?:  lived=(\S+))?)?"
)


def four_momentum(particle):
    return [Fraction(part) for part in [particle["energy"], *particle["momentum"]]]


def check_event(particles, masses, channels):
    for particle in particles:
        name = particle["name"]
        energy, *momentum = own = four_momentum(particle)
        assert particle["mass"] == float(masses[name]), particle
        off_shell = energy**2 - sum(part**2 for part in momentum) - masses[name] ** 2
        assert abs(off_shell) <= energy**2 / 10**15, particle

        daughters = [particles[at] for at in particle["daughters"]]
        assert bool(daughters) == (name in channels), particle
        if not daughters:
            continue
        names = [daughter["name"] for daughter in daughters]
        assert names in channels[name], particle
        assert sum(masses[each] for each in names) <= masses[name], particle
        assert all(daughter["parent"] == particle["id"] for daughter in daughters), particle
        for part, shares in zip(own, zip(*map(four_momentum, daughters))):
            assert abs(part - sum(shares)) <= energy / 10**14, particle


def check_flights(particles, masses, lifetimes):
    assert particles[0]["origin"] == [0, 0, 0, 0]
    for particle in particles:
        name, lived = particle["name"], particle["lived"]
        assert (lived is None) == (not particle["daughters"]), particle
        if lived is None:
            continue
        assert lived > 0 if lifetimes.get(name) else lived == 0, particle
        vertex, *others = (particles[at]["origin"] for at in particle["daughters"])
        assert all(other == vertex for other in others), particle
        assert vertex[0] >= particle["origin"][0], particle
        for start, end, part in zip(particle["origin"], vertex, four_momentum(particle)):
            start, step = Fraction(start), Fraction(lived) * part / masses[name]
            assert abs(Fraction(end) - start - step) <= (abs(start) + abs(step)) / 10**15, particle


def check_trees(text, events):
    """Checks that the trees have the same particles as the JSON, to the last digit."""
    lines = iter(text.splitlines())
    for number, particles in enumerate(events, 1):
        assert next(lines) == f"event {number}"
        waiting = [(particles[0], 0)]
        while waiting:
            particle, depth = waiting.pop()
            line = next(lines)
            name, *numbers = TREE_LINE.fullmatch(line, 3 * depth).groups()
            expected = [particle["mass"], particle["energy"], *particle["momentum"]]
            expected += [*particle.get("origin", [None] * 4), particle.get("lived")]
            assert name == particle["name"], line
            assert [each and float(each) for each in numbers] == expected, line
            waiting += [(particles[at], depth + 1) for at in reversed(particle["daughters"])]
        assert next(lines) == ""
    assert next(lines, None) is None


def check_run(table, start, momentum, count, with_trees=True):
    masses, channels, lifetimes = {}, {}, {}
    for kind, name, number, *daughters in (line.split() for line in table if line):
        if kind == "particle":
            masses[name] = Fraction(number)
        elif kind == "lifetime":
            lifetimes[name] = Fraction(number)
        else:
            channels.setdefault(name, []).append(daughters)

    arguments = [write_table("\n".join(table)), start, "-p", momentum, "-n", str(count)]
    run_program(*arguments, "-f", "jsonl", "-o", "events")
    with open("events") as file:
        records = [json.loads(line, parse_int=read_int) for line in file]

    assert [record["event"] for record in records] == list(range(1, count + 1))
    events = [record["particles"] for record in records]
    for particles in events:
        assert particles[0]["momentum"] == [float(part) for part in momentum.split(",")]
        check_event(particles, masses, channels)
        if lifetimes:
            check_flights(particles, masses, lifetimes)

    if with_trees:
        check_trees(run_program(*arguments).stdout.decode(), events)


def read_int(text):
    """A large float is written without a point, and only its nearest float is meant."""
    return int(float(text))


for momentum in ["0,0,0", "1e-60,0,0", "30,-40,120", "1e9,2e9,-3e9", "1e25,-1e25,1e25"]:
    check_run(CASCADE, "top", momentum, 300)
    check_run(TIMED_CASCADE, "top", momentum, 300)

# The largest and the smallest masses.
extremes = ["particle A 1e25", "particle B 3e-60", "particle c 1e-60", "particle g 0"]
check_run(extremes + ["decay A 1 B B g", "decay B 1 c c g"], "A", "1e25,0,1", 300)

# The longest and the shortest flights.
for momentum, lifetime in [("1e25,-1e25,1e25", "1e25"), ("1e-60,0,0", "1e-60")]:
    timed = extremes + [f"lifetime A {lifetime}", f"lifetime B {lifetime}"]
    check_run(timed + ["decay A 1 B B g", "decay B 1 c c g"], "A", momentum, 300)

# Energies so small that the proved bound on E² - p² says nothing of them.
for momentum in ["0,0,0", "1e-60,-2e-60,0", "0,0,1e-40"]:
    check_run(extremes + ["decay B 1 c c g", "decay B 1 c g"], "B", momentum, 300)

# A channel with 30 daughters.
check_run(["particle A 10", "particle b 0.14", "decay A 1" + " b" * 30], "A", "0,0,1e3", 20)

# A chain that's 20,000 decays long. Its tree would be mostly margins, and over 1 GB.
ladder = [f"particle L{level} 1000.{level:05}" for level in range(20_001)] + ["particle g 0"]
ladder += [f"decay L{level + 1} 1 L{level} g" for level in range(20_000)]
check_run(ladder, "L20000", "1,2,3", 1, with_trees=False)
lifetimes = [f"lifetime L{level} 1e25" for level in range(20_001)]
check_run(ladder + lifetimes, "L20000", "1,2,3", 1, with_trees=False)

# A tree of 32,767 particles.
tree = [f"particle T{level} {3**level}" for level in range(15)]
tree += [f"decay T{level + 1} 1 T{level} T{level}" for level in range(14)]
check_run(tree, "T14", "0,1e12,0", 1)
