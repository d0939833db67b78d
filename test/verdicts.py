#!/usr/bin/env python3
"""Plays drills in random trees, and checks each screen against the kernel and a plain model."""
import os
import random
import re
from collections import Counter
from shlex import quote

import kernel
from misreadings import MISTAKES, files_of, read
from sessions import PROMPT, play


def listing(top, places):
    text = f"  {quote(top)}/\n"
    for place in sorted(places, key=lambda place: place.split("/")):
        if place.startswith(f"{top}/") and os.path.lexists(place):
            text += "  " * (place.removeprefix(top).count("/") + 1) + os.path.basename(place)
            if os.path.islink(place):
                text += f" -> {quote(os.readlink(place))}\n"
            else:
                text += "/\n" if os.path.isdir(place) else "\n"
    return text


class Student:
    """Answers at random, and works out beforehand what the drill has to say to that."""

    def __init__(self, rng, top):
        self.rng, self.top = rng, top
        self.asked, self.expected, self.graded = set(), [], []

    def __call__(self, question):
        start, path, screen = question.start, question.path, question.screen
        assert (start, path) not in self.asked, screen
        self.asked.add((start, path))
        assert f"\n\n{listing(self.top, files_of(start, path))}\nYour working" in screen, screen

        truth = kernel.answer(start, path)
        readings = {mistake: read(start, path, mistake)[0] for mistake in MISTAKES}
        wrong = {mistake: answer for mistake, answer in readings.items() if answer != truth}
        choices, needed = question.choices, {truth, *wrong.values()}
        assert wrong and needed <= {label for _, label in choices}, (readings, screen)
        assert len(choices) == max(4, len(needed)), screen

        letter, chosen = self.rng.choice(choices)
        blamed = [mistake for mistake, answer in wrong.items() if answer == chosen]
        grade = "Right." if chosen == truth else "No."
        opening = f"\n{grade} Linux gives {truth}\n\n{kernel.route(self.top, start, path)}\n"
        self.expected.append((opening, blamed))
        self.graded.append((chosen == truth, list(wrong), blamed))
        return letter


def check_summary(student, summary):
    rights = sum(is_right for is_right, _, _ in student.graded)
    assert summary.startswith(f"{rights} of {len(student.graded)} right.\n"), summary
    findings = re.findall(r"it predicted (\d+) of the (\d+) .*\n  \* (.*)", summary)
    assert len(findings) == summary.count("  * "), summary
    for fits, chances, mistake in findings:
        assert 0 < int(fits) == sum(mistake in blamed for _, _, blamed in student.graded), summary
        assert int(chances) == sum(mistake in shown for _, shown, _ in student.graded), summary


seen = Counter()
for seed in range(100):
    rng = random.Random(seed)
    top = kernel.make_tree(rng, f"tree{seed}")
    student = Student(rng, top)
    transcript, summary = play(top, 30, student, seed).split("You got ")
    replies = transcript.split(PROMPT)[1:]
    for reply, (opening, blamed) in zip(replies, student.expected, strict=True):
        assert reply.startswith(opening), f"seed {seed}: expected:{opening}but got:{reply}"
        assert re.findall(r"^  \* (.*)", reply, re.M) == blamed, (seed, blamed, reply)
        seen.update(blamed)
    check_summary(student, summary)

assert all(seen[mistake] >= 20 for mistake in MISTAKES), seen
