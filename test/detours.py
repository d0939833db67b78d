#!/usr/bin/env python3
"""Checks which links `survey` names as leaving and coming back, in random trees on disk."""
import os
import random
from collections import Counter
from itertools import product

import kernel
from misreadings import read
from sessions import output_of
from user import obey_modes, restrict

WAYS_TO_VAR = ["var", "home"] * 2 + ["var/t/..", "var/t2/..", "none/../var"]


def is_within(place, folder):
    return f"{place}/".startswith(f"{folder}/")


def make_machine(rng, name):
    """Makes a tree and a neighbor, with links that wander between them. Returns the tree's top."""
    machine = os.path.realpath(name)
    top, neighbor = f"{machine}/var/t", f"{machine}/var/t2"
    os.makedirs(f"{machine}/var")
    os.symlink("var", f"{machine}/home")
    folders = kernel.fill(rng, top, top, 0) + kernel.fill(rng, top, neighbor, 2)
    for link in rng.choices(["x", "x-", "y"], k=30):
        folder = rng.choice(folders)
        end = rng.choice([top] * 4 + kernel.places_in(machine))
        whole = end.replace(f"{machine}/var", f"{machine}/{rng.choice(WAYS_TO_VAR)}")
        climb = os.path.relpath(machine, folder)
        target = rng.choice([whole, whole.replace(machine, climb), os.path.relpath(end, folder)])
        if not os.path.lexists(f"{folder}/{link}"):
            os.symlink(target, f"{folder}/{link}")
    for folder in reversed(folders[1:]):
        if rng.random() < 0.3:
            restrict(folder, rng.choice([0o111, 0o111, 0o444, 0o000]))
    return top


def expected_lines(top, seen):
    surveyed = [top] + kernel.places_in(top)
    for link in sorted(filter(os.path.islink, surveyed), key=os.fsencode):
        visited = read(*os.path.split(link), None)[1]
        leaves = not all(is_within(place, top) or is_within(top, place) for place in visited)
        is_hidden = any(is_within(place, top) and place not in surveyed for place in visited)
        end = kernel.reach(link) if os.path.exists(link) else None
        is_inside = end and is_within(end, top)
        seen[leaves, is_hidden, "top" if end == top else is_inside] += 1
        if leaves and is_inside:
            advice = "Link straight there to get questions on it."
            yield f"{link} leaves the tree and comes back to {end}. {advice}"


obey_modes()
seen = Counter()
for seed in range(200):
    top = make_machine(random.Random(seed), f"machine{seed}")
    remarks = output_of("survey", top).split("\n\n")[0].split("\n")[1:]
    found = [line for line in remarks if not line.startswith("Couldn't read")]
    expected = list(expected_lines(top, seen))
    assert found == expected == remarks[len(remarks) - len(found) :], (seed, expected, remarks)

# Enough links got a line, and enough lacked just one of the conditions for it.
for leaves, is_hidden in product([False, True], repeat=2):
    assert seen[leaves, is_hidden, True] >= 10, seen
assert all(seen[True, False, end] >= 10 for end in ["top", False, None]), seen
