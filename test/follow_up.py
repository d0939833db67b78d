#!/usr/bin/env python3
"""Checks which mistakes $PROGRAM follows up, for students who keep a record of several drills."""
import os
import re
import shutil

from misreadings import (
    ABSOLUTE_AS_RELATIVE,
    CANCELS,
    FILE_AS_FOLDER,
    FOLLOWS_ONE_LINK,
    FROM_WORKING_FOLDER,
    LINK_AS_FOLDER,
    STOPS_AT_LINK,
)
from practice import demo_tree
from sessions import output_of, play
from students import expert, student_who_makes


def standings(record):
    found = re.findall(r"^  (\S.*) \(\d+ of \d+\): (.*)", output_of("report", record), re.M)
    return {mistake: standing for standing, mistake in found}


def test_a_slip_that_the_new_tree_cant_test():
    one, two = demo_tree("one"), demo_tree("two")
    os.remove("two/home/ana/stable")
    os.remove("two/srv/releases/v2/config")
    output_of("drill", one, "--seed", "2", "--record", "ana", replies="\n".join("bdadbdcabd"))
    before = {CANCELS: "Likely", ABSOLUTE_AS_RELATIVE: "Possible"}
    assert standings("ana") == before, standings("ana")
    shutil.copy("ana", "learned")

    for seed in range(1, 6):
        transcript = play(two, 10, student_who_makes(CANCELS), seed, "ana")
        assert transcript.count("\nNo. Linux gives") >= 5, transcript
        assert standings("ana") == before, standings("ana")

        play(two, 10, expert, seed, "learned")
        assert standings("learned") == before | {CANCELS: "Since corrected"}, standings("learned")


def test_three_mistakes():
    top = demo_tree("three")
    students = {
        "ben": [LINK_AS_FOLDER, STOPS_AT_LINK, FILE_AS_FOLDER],
        "cy": [CANCELS, FROM_WORKING_FOLDER, FOLLOWS_ONE_LINK],
    }
    for record, mistakes in students.items():
        for seed in range(1, 6):
            play(top, 10, student_who_makes(*mistakes), seed, record)
        found = standings(record)
        assert all(found.get(mistake) in ["Likely", "Possible"] for mistake in mistakes), found


test_a_slip_that_the_new_tree_cant_test()
test_three_mistakes()
