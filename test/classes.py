#!/usr/bin/env python3
"""Drills classes in random trees, and checks each report against the summaries and a model."""
import random
import re
import shutil
from collections import Counter
from shlex import quote

import kernel
from misreadings import MISTAKES, read
from sessions import output_of, play

STANDINGS = ["Likely", "Possible", "Since corrected"]


class Student:
    """Mostly answers under one mistake until they learn better, and keeps their own record."""

    def __init__(self, rng, name):
        self.rng, self.name, self.mistake = rng, name, rng.choice(MISTAKES)
        self.rights, self.could_show, self.predicted, self.commands = [], [], [], {}

    def drill(self, top):
        self.top, had = top, len(self.rights)
        count, seed = self.rng.randint(1, 12), self.rng.randrange(3)
        summary = play(top, count, self, seed, self.name).split("You got ")[1]
        in_all = f"In all, {score(self.rights)}\n" if had else ""
        assert f"{summary}\n".startswith(f"{score(self.rights[had:])}\n{in_all}\n"), summary
        self.findings = re.findall(r"(.*) \(it predicted (\d+) of the (\d+) .*\n  \* (.*)", summary)
        for _, fits, chances, mistake in self.findings:
            assert int(fits) == self.predicted.count(mistake), summary
            assert int(chances) == self.could_show.count(mistake), summary
        if self.rng.random() < 0.3:
            self.mistake = None

    def __call__(self, question):
        start, path = question.start, question.path
        readings = {mistake: read(start, path, mistake)[0] for mistake in [None] + MISTAKES}
        labels = [label for _, label in question.choices]
        chosen = self.rng.choice([readings[self.mistake]] * 20 + labels)
        command = f"{quote(self.top)} {quote(path)} --from {quote(start)}"
        self.rights.append(chosen == readings[None])
        for mistake in MISTAKES:
            if readings[mistake] != readings[None]:
                self.could_show.append(mistake)
                if readings[mistake] == chosen:
                    self.predicted.append(mistake)
                    self.commands[mistake] = command
        return question.letter_of(chosen)

    def section(self):
        text = f"{self.name}: {score(self.rights)}\n"
        for standing, fits, chances, mistake in self.findings:
            text += f"  {standing} ({fits} of {chances}): {mistake}\n"
            if standing == "Likely":
                text += f"    pathdrill explain {self.commands[mistake]}\n"
        return text


def score(rights):
    return f"{sum(rights)} of {len(rights)} right."


def table(students):
    found = Counter((line[3], line[0]) for student in students for line in student.findings)
    text = f"{'Mistake':52}  Tested  Likely  Possible  Since corrected\n"
    for mistake in sorted(MISTAKES, key=lambda it: (-found[it, "Likely"], -found[it, "Possible"])):
        tested = sum(mistake in student.could_show for student in students)
        likely, possible, corrected = (found[mistake, standing] for standing in STANDINGS)
        text += f"{mistake:52}  {tested:6}  {likely:6}  {possible:8}  {corrected:15}\n"
    return text


seen = Counter()
for seed in range(30):
    rng = random.Random(seed)
    tops = [kernel.make_tree(rng, f"tree{seed}{letter}") for letter in "ab"]
    students = [Student(rng, f"student{seed}{letter}") for letter in "dacb"]
    for student in students * 3:
        student.drill(rng.choice(tops))
    shutil.rmtree(tops[0])

    report = output_of("report", *[student.name for student in students])
    expected = "".join(student.section() for student in students) + "\n" + table(students)
    assert report == expected, f"seed {seed}: expected:\n{expected}but got:\n{report}"
    seen.update(line[0] for student in students for line in student.findings)

assert all(seen[standing] >= 10 for standing in STANDINGS), seen
