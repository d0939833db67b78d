#!/usr/bin/env python3
"""Tries $PROGRAM on the demo's tree, as it's made and as an instructor might change it."""
import os
import subprocess

from sessions import expert, output_of, play

MAKE_TREE = os.path.join(os.path.dirname(__file__), "../demo/make-tree.sh")
TABLE = """\
Mistake                                               Questions  That single it out
canceling .. against the name before it                     735                 324
reading a link's target from the working folder             219                 150
counting the link itself as a folder to climb out of        100                  75
reading an absolute target as a relative one                133                  49
stopping at a link that ends the path                        76                  76
following only the first link of a chain                     10                  10
letting .. or a final slash follow a file                   551                 182
"""


def demo_tree(name):
    subprocess.run(["sh", MAKE_TREE, name], check=True)
    return os.path.realpath(name)


def test_an_untouched_tree():
    top = demo_tree("untouched")
    assert output_of("survey", top) == f"{top} holds 11 folders, 7 files and 11 links.\n\n{TABLE}"

    asked = []

    def student(question):
        asked.append((os.path.relpath(question.start, top), question.path))
        return expert(question)

    play(top, 10, student, seed=7)
    assert asked == [
        (".", "srv/current/run"),
        ("home/ana/work", "../stable/.."),
        ("srv", "releases/readme/.."),
        ("srv/releases", "v2/logs/"),
        ("home/ana", "app/../readme"),
        ("home/ana/work", "../app"),
        ("home", "ana/stable/.."),
        ("home/ana", "app"),
        ("srv/releases", "readme/../../current"),
        ("home", "ana/stable/../.."),
    ], asked


test_an_untouched_tree()
