#!/usr/bin/env python3
"""Changes random trees while a question is open, and checks just which questions are withdrawn."""
import os
import random
import shutil
from collections import Counter
from shlex import quote

import kernel
from misreadings import files_of
from sessions import PROMPT, play
from students import expert


def edit(place):
    with open(place, "a") as file:
        file.write("more")


def change_mode(place):
    os.chmod(place, os.stat(place).st_mode ^ 0o001)


def change_owner(place):
    os.lchown(place, os.lstat(place).st_uid + 1, -1)


def change_group(place):
    os.lchown(place, -1, os.lstat(place).st_gid + 1)


def remove(place):
    shutil.rmtree(place) if kind_of(place) == "folder" else os.remove(place)


def copy(original, twin):
    """Makes a new one with the same target, mode, owner and contents."""
    was = os.lstat(original)
    if kind_of(original) == "folder":
        shutil.copytree(original, twin, symlinks=True)
    else:
        shutil.copy2(original, twin, follow_symlinks=False)
    os.lchown(twin, was.st_uid, was.st_gid)


def replace_with_twin(place):
    old = f"{place}.old"
    os.rename(place, old)
    copy(old, place)
    remove(old)


def remake(place):
    """Removes it before making its twin, which is then likely to get the same inode number."""
    spare = f"{place}.spare"
    copy(place, spare)
    remove(place)
    copy(spare, place)
    remove(spare)


def make_link(place):
    os.symlink("..", place)


def kind_of(place):
    if os.path.islink(place):
        return "link"
    return "folder" if os.path.isdir(place) else "file" if os.path.exists(place) else "absent"


# Only root can give a file away. For anyone else, src/disk.tests covers that on the fake disk.
FOR_ANY = [remove, replace_with_twin, remake] + [change_owner, change_group] * (os.geteuid() == 0)
CHANGES = {
    "absent": [edit, os.mkdir, make_link],
    "file": [edit, change_mode] + FOR_ANY,
    "folder": [change_mode] + FOR_ANY,
    "link": FOR_ANY,
}


def wait_for_a_new_time(top):
    """File times are coarse, and a script is quick enough to make two changes in one tick."""
    clock = f"{top}.clock"
    edit(clock)
    before = os.stat(clock).st_ctime_ns
    while os.stat(clock).st_ctime_ns == before:
        edit(clock)


class Meddler:
    """Knows every answer, but often changes one thing in the tree before giving it."""

    def __init__(self, rng, top, seen):
        self.rng, self.top, self.seen = rng, top, seen
        self.asked, self.expected = set(), []

    def __call__(self, question):
        assert (question.start, question.path) not in self.asked, question.screen
        self.asked.add((question.start, question.path))
        letter, files = expert(question), files_of(question.start, question.path)
        answer = kernel.answer(question.start, question.path)
        route = kernel.route(self.top, question.start, question.path)
        changed = self.meddle(files) if self.rng.random() < 0.5 else None
        if changed in files:
            reply = f"\nThis question is withdrawn, since {quote(changed)} has changed.\n"
        else:
            reply = f"\nRight. Linux gives {answer}\n\n{route}\n"
        self.expected.append(reply)
        return letter

    def meddle(self, files):
        own = sorted(place for place in files if place.startswith(f"{self.top}/"))
        folders = sorted(folder for folder, _, _ in os.walk(self.top))
        anywhere = [f"{folder}/{name}" for folder in folders for name in kernel.NAMES]
        place = self.rng.choice(self.rng.choice([own, anywhere]))
        kind = kind_of(place)
        change = self.rng.choice(CHANGES[kind])
        wait_for_a_new_time(self.top)
        change(place)
        self.seen[kind, change, place in files] += 1
        return place


class Fidget:
    """Picks some of an early question's files, and makes them again before every answer."""

    def __init__(self, rng, top):
        self.rng, self.top, self.restless = rng, top, []

    def __call__(self, question):
        if not self.restless:
            files = sorted(files_of(question.start, question.path))
            own = [place for place in files if place.startswith(f"{self.top}/a/")]
            self.restless = self.rng.sample(own, min(len(own), self.rng.randint(1, 3)))
        letter = expert(question)
        wait_for_a_new_time(self.top)
        for place in filter(os.path.lexists, self.restless):
            remake(place)
        return letter


seen = Counter()
for seed in range(60):
    rng = random.Random(seed)
    top = kernel.make_tree(rng, f"tree{seed}")
    student = Meddler(rng, top, seen)
    transcript = play(top, 20, student, seed)
    replies = transcript.split(PROMPT)[1:]
    for reply, expected in zip(replies, student.expected, strict=True):
        assert reply.startswith(expected), f"seed {seed}: expected:{expected}but got:{reply}"

    withdrawn = sum(reply.startswith("\nThis question") for reply in student.expected)
    graded = len(student.expected) - withdrawn
    noun = "question was" if withdrawn == 1 else "questions were"
    note = f" {withdrawn} {noun} withdrawn." if withdrawn else ""
    assert transcript.endswith(f"You got {graded} of {graded} right.{note}\n"), (seed, transcript)

# Every change was tried both on a question's own files and elsewhere.
assert len(seen) == 2 * sum(map(len, CHANGES.values())), seen

# It takes two changes to know that a name is restless. After that, it costs the student nothing.
withdrawals = Counter()
for seed in range(40):
    rng = random.Random(seed)
    top = kernel.make_tree(rng, f"restless{seed}")
    kernel.fill(rng, top, f"{top}/b", 0)  # There are other questions to ask.
    transcript = play(top, 12, Fidget(rng, top), seed)
    withdrawals[transcript.count("is withdrawn")] += 1
    assert "You got 12 of 12" in transcript and max(withdrawals) <= 2, (seed, transcript)

assert withdrawals[2] >= 10, withdrawals
