#!/usr/bin/env python3
"""Shuts parts of random trees on the real disk, and checks that every answer can be opened."""
import os
import random
import re
import stat
import struct
from collections import Counter
from concurrent.futures import ThreadPoolExecutor

import kernel
from misreadings import MISTAKES, read
from sessions import output_of, play
from students import skeptic
from user import obey_modes, restrict

IS_ROOT = os.geteuid() == 0
SPECIAL_KINDS = [stat.S_IFIFO, stat.S_IFSOCK] + [stat.S_IFCHR] * IS_ROOT


def every_question(top):
    """Plays a drill to its end, with the seed whose questions `survey` counts."""
    asked = set()

    def student(question):
        asked.add((question.start, question.path))
        return skeptic(question)

    assert "withdrawn" not in play(top, 10**6, student, seed=0), top
    return asked


def is_fit_to_ask(start, path):
    whole = os.path.join(start, path)
    return not os.path.exists(whole) or kernel.can_open(whole)


def check_survey(top, asked):
    expected = []
    for place in sorted(kernel.places_in(top), key=os.fsencode):
        if not (os.path.islink(place) or os.path.isdir(place) or kernel.can_open(place)):
            reason = "permission denied" if os.path.isfile(place) else "not a regular file"
            expected.append(f"No question ends at {place}: {reason}.")
    report = output_of("survey", top)
    assert re.findall("^No question .*", report, re.M) == expected, (expected, report)
    for mistake in MISTAKES:
        count = sum(read(*question, mistake)[0] != kernel.answer(*question) for question in asked)
        assert re.search(rf"^{re.escape(mistake)} +{count} ", report, re.M), (count, report)


def shut_file(rng, place):
    if rng.random() < 0.5:
        os.chmod(place, rng.choice([0o000, 0o044, 0o333, 0o400]))
    else:
        os.remove(place)
        os.mknod(place, rng.choice(SPECIAL_KINDS) | rng.choice([0, 0o666]), os.makedev(1, 3))


def test_random_trees():
    dropped, modes_reached = 0, Counter()
    for seed in range(30):
        rng = random.Random(seed)
        top = kernel.make_tree(rng, f"tree{seed}")
        places = [place for place in kernel.places_in(top) if not os.path.islink(place)]
        before = every_question(top)

        # Shutting a file takes away the questions that end at it, and no others.
        for place in filter(os.path.isfile, places):
            if rng.random() < 0.7:
                shut_file(rng, place)
        asked = every_question(top)
        assert asked == {question for question in before if is_fit_to_ask(*question)}, seed
        check_survey(top, asked)
        dropped += len(before - asked)

        for place in reversed(list(filter(os.path.isdir, places))):
            if rng.random() < 0.4:
                restrict(place, rng.choice([0o000, 0o111, 0o333, 0o444, 0o555]))
        asked = every_question(top)
        check_survey(top, asked)
        ends = [os.path.join(*question) for question in asked]
        modes_reached.update(os.stat(end).st_mode for end in ends if os.path.exists(end))

    # Being allowed to read is enough.
    barely_open = [stat.S_IFREG | 0o400, stat.S_IFDIR | 0o444, stat.S_IFDIR | 0o555]
    assert dropped > 100 and all(map(modes_reached.get, barely_open)), (dropped, modes_reached)


def make_small_tree(name):
    top = os.path.realpath(name)
    os.makedirs(f"{top}/a/b")
    os.symlink("a/b", f"{top}/link")
    return top


def test_no_pipe_is_opened():
    """A writer that waits at a pipe is let go by any reader, however brief."""
    top = make_small_tree("piped")
    pipe = f"{top}/a/b/pipe"
    os.mkfifo(pipe)
    os.symlink("link/pipe", f"{top}/tap")
    with ThreadPoolExecutor() as threads:
        writer = threads.submit(lambda: open(pipe, "w").close())
        try:
            output_of("survey", top)
            output_of("explain", top, "tap")
            output_of("drill", top, "-n", "1000", replies="a\n" * 1000)
            assert not writer.done()
        finally:
            os.open(pipe, os.O_RDONLY | os.O_NONBLOCK)


def forbid_reading(folder):
    """Takes this user's right to read another's folder by an ACL, and leaves its mode at 755."""
    owner, named_user, group, mask, others, nobody = 1, 2, 4, 16, 32, 0xFFFFFFFF
    entries = [(owner, 7, nobody), (named_user, 1, os.geteuid())]
    entries += [(tag, 5, nobody) for tag in [group, mask, others]]
    acl = struct.pack("<I", 2) + b"".join(struct.pack("<HHI", *entry) for entry in entries)
    os.setxattr(folder, "system.posix_acl_access", acl)


def test_an_answer_that_is_shut_before_the_reply():
    top = make_small_tree("late")
    for folder in ["a", "a/b"]:
        os.chmod(f"{top}/{folder}", 0o755)
        os.chown(f"{top}/{folder}", 1, 1)
    shut = []

    def student(question):
        letter = skeptic(question)
        if not shut and kernel.answer(question.start, question.path).endswith("/a/b"):
            shut.append(question)
            forbid_reading(f"{top}/a/b")
        return letter

    output = play(top, 1000, student)
    assert "since the answer couldn't be confirmed (access is denied).\n" in output, output
    assert output.endswith(" right. 1 question was withdrawn.\n"), output


obey_modes()
test_random_trees()
test_no_pipe_is_opened()
if IS_ROOT:  # Only root can give a folder away. For anyone else, the fake disk covers this.
    test_an_answer_that_is_shut_before_the_reply()
