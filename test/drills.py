#!/usr/bin/env python3
"""Plays whole drills against $PROGRAM on the real disk, as several kinds of student."""
import os
import re
import subprocess
import time
from concurrent.futures import ThreadPoolExecutor

from sessions import opened, play
from students import expert


def make_tree(name, files, links):
    top = os.path.realpath(name)
    for place in files + list(links):
        os.makedirs(os.path.dirname(f"{top}/{place}"), exist_ok=True)
    for place in files:
        open(f"{top}/{place}", "w").close()
    for place, target in links.items():
        os.symlink(target.replace("TOP", top), f"{top}/{place}")
    return top


def classroom(name):
    return make_tree(
        name,
        ["home/ana/notes", "home/ana/work/notes", "srv/notes", "srv/v/notes", "srv/v/2/run"],
        {
            "srv/current": "v/2",
            "srv/old": "v/0",
            "srv/loop": "loop",
            "home/ana/app": "../../srv/current",
            "home/ana/fixed": "TOP/srv/v/2",
            "home/ana/work/todo": "../notes",
        },
    )


def canceler(question):
    slash = "/" if question.path.endswith("/") else ""
    return question.letters[opened(os.path.normpath(question.whole) + slash)]


def test_the_kernel_gets_full_marks():
    top = classroom("expert")
    os.link(f"{top}/srv/v/2/run", f"{top}/srv/v/run")
    os.link(f"{top}/srv/v/2/run", f"{top}/srv/run")
    output = play(top, 300, expert)
    assert output.endswith("You got 300 of 300 right.\n") and "  * " not in output, output


def test_a_student_who_cancels_is_found_out():
    top = classroom("canceler")
    for seed in range(10):
        summary = play(top, 10, canceler, seed).split("You got")[1]
        assert "Likely" in summary, summary
        assert re.findall(r"\* (\w+)", summary) == ["canceling"], summary


def test_odd_names_are_safe_and_exact():
    names = ["caf\u00e9", "cafe\u0301", "a b", "a b ", "it's", "x\ny", "\x1b[2J", "\udcff", "-n"]
    files = [f"in/{folder}/{name}" for folder in ["one", "two"] for name in names]
    top = make_tree("odd \udcfe", files + ["in/two/\udc80/f"], {"in/one/\t": "../two/\udc80"})
    output = play(top, 40, expert)
    assert output.endswith("You got 40 of 40 right.\n") and "\x1b" not in output, output


def relink(link, target):
    os.symlink(target, f"{link}.new")
    os.replace(f"{link}.new", link)


def remake(folder):
    """Most file systems give the new folder the inode number that the old one has just freed."""
    time.sleep(0.05)  # File times are coarse.
    os.rmdir(folder)
    os.mkdir(folder)


def test_a_change_withdraws_the_question():
    changes = {
        "retargeted": (lambda top: relink(f"{top}/link", "a"), True),
        "made again alike": (lambda top: relink(f"{top}/link", "a/b"), True),
        "target removed": (lambda top: os.rmdir(f"{top}/a/b"), True),
        "target made again": (lambda top: remake(f"{top}/a/b"), True),
        "mode changed": (lambda top: os.chmod(f"{top}/a", 0o751), True),
        "unrelated": (lambda top: os.mkdir(f"{top}/a/unrelated"), False),
    }
    for name, (change, is_withdrawn) in changes.items():
        top = make_tree(name, [], {"link": "a/b"})
        os.makedirs(f"{top}/a/b")
        pending = [change]

        def slow_expert(question):
            letter = expert(question)
            if pending:
                pending.pop()(top)
            return letter

        note = " 1 question was withdrawn." if is_withdrawn else ""
        output = play(top, 1, slow_expert)
        assert output.endswith(f"You got 1 of 1 right.{note}\n"), (name, output)


def test_a_large_tree():
    files = [f"d{n % 200}/e{n}/notes" for n in range(10_000)]
    links = {f"d{n % 200}/e{n}/next": f"../../d{(n + 1) % 200}/e{n + 1}" for n in range(10_000)}
    assert play(make_tree("large", files, links), 20, expert).endswith("You got 20 of 20 right.\n")


def tree_with_a_log(name):
    """Its only chain ends at the log, so a drill has reason to keep asking about that."""
    links = {"var/today": "log", "latest": "var/today", "calm": "d1/notes"}
    return make_tree(name, ["var/log", "d1/notes"], links)


def test_a_file_that_changes_under_every_question():
    top = tree_with_a_log("logged")

    def slow_expert(question):
        time.sleep(0.02)  # File times are coarse.
        with open(f"{top}/var/log", "a") as log:
            log.write(".")
        return expert(question)

    output = play(top, 10, slow_expert)
    assert "You got 10 of 10" in output and output.count("is withdrawn") <= 2, output


def test_a_file_that_never_rests():
    top = tree_with_a_log("busy")
    for number in range(10_000):
        os.makedirs(f"{top}/d{number % 100}/e{number}")
    command = [os.environ["PROGRAM"], "drill", top, "--seed", "1"]
    with ThreadPoolExecutor() as threads, open(f"{top}/var/log", "wb", buffering=0) as log:
        drill = threads.submit(subprocess.check_output, command, input=b"a\n" * 1000, timeout=60)
        while not drill.done():
            log.write(b".")
            time.sleep(0.001)
    assert b" of 10 right." in drill.result(), drill.result()


test_the_kernel_gets_full_marks()
test_a_student_who_cancels_is_found_out()
test_odd_names_are_safe_and_exact()
test_a_change_withdraws_the_question()
test_a_large_tree()
test_a_file_that_changes_under_every_question()
test_a_file_that_never_rests()
