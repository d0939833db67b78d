#!/usr/bin/env python3
"""Compares the routes that $PROGRAM shows with the kernel's, in random trees on the real disk."""
import os
import random
import re
import shlex
import subprocess

NAMES = ["a", "b", "c"]


def random_path(rng, top, most_names):
    names = rng.choices(NAMES * 2 + ["..", "..", ".", ""], k=rng.randint(1, most_names))
    path = "/".join(names).lstrip("/") or "."
    return f"{top}/{path}" if rng.random() < 0.15 else path


def fill(rng, top, folder, depth):
    """Fills a new folder at random, and returns it with all the folders below it."""
    os.mkdir(folder)
    folders = [folder]
    for name in NAMES:
        place, roll = f"{folder}/{name}", rng.random()
        if roll < 0.4 and depth < 3:
            folders += fill(rng, top, place, depth + 1)
        elif roll < 0.8:
            os.symlink(random_path(rng, top, 3), place)
        elif roll < 0.95:
            open(place, "w").close()
    return folders


def kernel_answer(start, path):
    try:
        handle = os.open(os.path.join(start, path), os.O_PATH)
    except OSError as error:
        return f"an error: {error.strerror}"
    place = os.readlink(f"/proc/self/fd/{handle}")
    os.close(handle)
    return f"the {'folder' if os.path.isdir(place) else 'file'} {shlex.quote(place)}"


def check_steps(start, output):
    """Takes each step that moves, and checks that the kernel arrives where the step says."""
    at = start
    for word, action in re.findall(r"^ +(\S+)  +(.*)", output, re.M):
        if action.startswith("is absolute"):
            at = shlex.split(word)[0]
        elif moved := re.match(r"(?:enters|climbs to|stays in|is the file) (.*)", action):
            assert kernel_answer(at, word).endswith(" " + moved[1]), output
            at = shlex.split(moved[1])[0]
        elif link := re.match(r"is a link to ([^,]*)", action):
            assert shlex.quote(os.readlink(f"{at}/{word}")) == link[1], output


kinds_seen, compared = set(), 0
for seed in range(40):
    rng = random.Random(seed)
    top = os.path.realpath(f"tree{seed}")
    folders = fill(rng, top, top, 0)
    for _ in range(40):
        start, path = rng.choice(folders), random_path(rng, top, 4)
        command = [os.environ["PROGRAM"], "explain", top, path, "--from", start]
        run = subprocess.run(command, capture_output=True, text=True, timeout=60)
        if run.returncode == 1 and "leaves the part that was surveyed" in run.stderr:
            continue
        expected = kernel_answer(start, path)
        assert f"That leads to {expected}\n" in run.stdout, (expected, run)
        check_steps(start, run.stdout)
        kinds_seen.add(expected.split("/")[0])
        compared += 1

assert len(kinds_seen) == 5 and compared > 1200, (kinds_seen, compared)
