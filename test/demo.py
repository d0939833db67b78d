#!/usr/bin/env python3
"""Tries $PROGRAM on the demo's tree, as it's made and as an instructor might change it."""
import os
import stat

import kernel
from practice import demo_tree
from sessions import output_of, play
from students import expert, skeptic
from user import obey_modes, restrict

TABLE = """\
Mistake                                               Questions  That single it out
canceling .. against the name before it                     735                 324
reading a link's target from the working folder             219                 150
counting the link itself as a folder to climb out of        100                  75
reading an absolute target as a relative one                133                  49
stopping at a link that ends the path                        76                  76
following only the first link of a chain                     10                  10
letting .. or a final slash follow a file                   551                 182
"""
TABLE_WITHOUT_ABSOLUTE_LINKS = """\
Mistake                                               Questions  That single it out
canceling .. against the name before it                     569                 231
reading a link's target from the working folder             207                 147
counting the link itself as a folder to climb out of         76                  51
reading an absolute target as a relative one                  0                   0
stopping at a link that ends the path                        55                  55
following only the first link of a chain                      9                   9
letting .. or a final slash follow a file                   444                 133

To test the rest, add:
  a link with an absolute target inside the tree
"""


def remarks(top):
    """Returns the lines of a survey that come between its first and the blank one."""
    return output_of("survey", top).split("\n\n")[0].split("\n")[1:]


def check_drills(top, count):
    for seed in range(count):
        output = play(top, 10, skeptic, seed)
        assert output.endswith("You got 10 of 10 right.\n"), (seed, output)


def check_explanation(top):
    ends = {
        "srv/releases/readme": "srv/notes",
        "srv/current/../notes": "srv/releases/notes",
        "srv/current/config": "etc/app.conf",
    }
    for path, end in ends.items():
        assert kernel.reach(f"{top}/{path}") == f"{top}/{end}"
        explanation = output_of("explain", top, path)
        assert f"That leads to the file {top}/{end}\n" in explanation, explanation


def test_an_untouched_tree():
    top = demo_tree("untouched")
    assert output_of("survey", top) == f"{top} holds 11 folders, 7 files and 11 links.\n\n{TABLE}"

    asked = []

    def student(question):
        asked.append((os.path.relpath(question.start, top), question.path))
        return expert(question)

    play(top, 10, student, seed=7)
    assert asked == [
        (".", "srv/current/run"),
        ("home/ana/work", "../stable/.."),
        ("srv", "releases/readme/.."),
        ("srv/releases", "v2/logs/"),
        ("home/ana", "app/../readme"),
        ("home/ana/work", "../app"),
        ("home", "ana/stable/.."),
        ("home/ana", "app"),
        ("srv/releases", "readme/../../current"),
        ("home", "ana/stable/../.."),
    ], asked


def test_links_that_come_back_from_outside():
    outside = os.path.realpath("machine")
    os.makedirs(f"{outside}/var/home")
    os.symlink("var/home", f"{outside}/home")
    top = demo_tree(f"{outside}/var/home/t")
    links = {"home/ana/stable": "srv/releases/v1", "srv/releases/v2/config": "etc/app.conf"}

    def link_by_way_of(folder):
        for link, place in links.items():
            os.remove(f"{top}/{link}")
            os.symlink(f"{folder}/{place}", f"{top}/{link}")

    link_by_way_of(f"{outside}/home/t")
    assert output_of("survey", top).split("\n\n", 1)[1] == TABLE_WITHOUT_ABSOLUTE_LINKS
    advice = "Link straight there to get questions on it."
    assert remarks(top) == [
        f"{top}/{link} leaves the tree and comes back to {top}/{place}. {advice}"
        for link, place in links.items()
    ], remarks(top)

    link_by_way_of(top)
    assert output_of("survey", top).endswith(f" links.\n\n{TABLE}")
    os.symlink("/dev/null", f"{top}/null")
    os.symlink(f"{outside}/home/t/nothing", f"{top}/broken")
    assert remarks(top) == [], remarks(top)


def test_a_pipe_and_a_socket():
    top = demo_tree("special")
    for place, kind in [("etc/app.conf", stat.S_IFIFO), ("srv/releases/notes", stat.S_IFSOCK)]:
        os.remove(f"{top}/{place}")
        os.mknod(f"{top}/{place}", kind | 0o666)
    assert " of 100 right." in output_of("drill", top, "-n", "100", replies="a\n" * 100)
    check_drills(top, 20)
    check_explanation(top)
    assert remarks(top) == [
        f"No question ends at {top}/etc/app.conf: not a regular file.",
        f"No question ends at {top}/srv/releases/notes: not a regular file.",
    ], remarks(top)


def test_private_files():
    top = demo_tree("private")
    for place in ["etc/app.conf", "srv/releases/notes"]:
        restrict(f"{top}/{place}", 0o000)
    check_drills(top, 100)
    check_explanation(top)
    assert remarks(top) == [
        f"No question ends at {top}/etc/app.conf: permission denied.",
        f"No question ends at {top}/srv/releases/notes: permission denied.",
    ], remarks(top)


def test_a_folder_that_cant_be_read():
    for mode in [0o111, 0o333, 0o000]:
        top = demo_tree(f"shut{mode:o}")
        restrict(f"{top}/srv/releases/v1", mode)
        check_drills(top, 20)
        expected = [f"Couldn't read {top}/srv/releases/v1: access is denied."]
        assert remarks(top) == expected, remarks(top)


test_an_untouched_tree()
test_links_that_come_back_from_outside()
test_a_pipe_and_a_socket()  # Not even root can read these as files.
obey_modes()
test_private_files()
test_a_folder_that_cant_be_read()
