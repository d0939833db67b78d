#!/usr/bin/env python3
"""Compares the routes that $PROGRAM shows with the kernel's, in random trees on the real disk."""
import os
import random
import shlex
import subprocess

import kernel
from misreadings import MISTAKES, read


def stays_in_sight(top, answer, visited):
    """Whether a reading keeps to the tree and the folders above it, and doesn't end above it."""
    is_surveyed = all(os.path.commonpath([top, place]) in [top, place] for place in visited)
    return is_surveyed and (answer.startswith("an error") or top in answer)


def check_explanation(top, start, path):
    """Returns the kernel's answer, or None if the program declines a path that leaves the tree."""
    command = [os.environ["PROGRAM"], "explain", top, path, "--from", start]
    run = subprocess.run(command, capture_output=True, text=True, timeout=60)
    if run.returncode == 1 and "leaves the part that was surveyed" in run.stderr:
        assert not stays_in_sight(top, *read(start, path, None)), run
        return None
    answer, route = kernel.answer(start, path), kernel.route(top, start, path)
    expected = f"From {shlex.quote(start)}:\n{route}That leads to {answer}\n"
    for mistake in MISTAKES:
        misread, visited = read(start, path, mistake)
        if misread != answer and stays_in_sight(top, misread, visited):
            expected += f"By {mistake}:\n  {misread}\n"
    assert run.stdout == expected, (expected, run)
    return answer


def test_random_trees():
    kinds_seen, compared = set(), 0
    for seed in range(40):
        rng = random.Random(seed)
        top = os.path.realpath(f"tree{seed}")
        folders = kernel.fill(rng, top, top, 0)
        for _ in range(40):
            start, path = rng.choice(folders), kernel.random_path(rng, top, 4)
            if answer := check_explanation(top, start, path):
                kinds_seen.add(answer.split("/")[0])
                compared += 1
    assert len(kinds_seen) == 5 and compared > 1200, (kinds_seen, compared)


def test_the_limit_on_links():
    top = os.path.realpath("chain")
    os.makedirs(f"{top}/0")
    for number in range(1, 42):
        os.symlink(str(number - 1), f"{top}/{number}")
    for path in ["40", "20/../20"]:
        assert check_explanation(top, top, path).startswith("the folder")
    for path in ["41", "20/../21"]:
        assert check_explanation(top, top, path).endswith("Too many levels of symbolic links")


test_random_trees()
test_the_limit_on_links()
