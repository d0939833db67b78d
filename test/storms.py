#!/usr/bin/env python3
"""Changes a whole tree over and over while $PROGRAM is searching it for a question."""
import os
import re
import subprocess
import threading
import time
from concurrent.futures import ThreadPoolExecutor

from practice import demo_tree
from sessions import PROMPT, Drill

TOUCH = 'find "$1" -exec touch -h {} +'
STORMS = [
    TOUCH,
    'touch "$1"/d/g',
    'chmod 0 "$1"/f "$1"/d/g; chmod 644 "$1"/f "$1"/d/g',
    'chmod 0 "$1"/d; chmod 755 "$1"/d',
    'mv "$1"/d "$1".away; mv "$1".away "$1"/d',
    'ln -sfn f "$1"/l; ln -sfn d/g "$1"/l',
    'rm -r "$1"/*; cp -a "$1".kept/. "$1"',
    'rm -r "$1"/*; sleep 0.4; cp -a "$1".kept/. "$1"',
]
QUESTION = r"Your working folder is .*\n.*"


class Storm(threading.Thread):
    """Runs a command on a tree again and again. It has run once when this returns."""

    def __init__(self, command, top, seconds):
        super().__init__(daemon=True)
        self.command, self.ends = ["sh", "-ec", command, "sh", top], time.monotonic() + seconds
        time.sleep(0.02)  # File times are coarse.
        subprocess.run(self.command, check=True)
        self.start()

    def run(self):
        while time.monotonic() < self.ends:
            subprocess.run(self.command, check=True)
        self.last_change = time.monotonic()

    def stop(self):
        self.ends = 0
        self.join()


def sit_out(command, top, count):
    """Replies to the first question early in two seconds of changes, and to the rest after them."""
    drill = Drill(top, count)
    assert drill.has_question()
    storm = Storm(command, top, 2)
    drill.reply("a")
    assert drill.has_question(), (command, drill.transcript[-500:])
    shown = time.monotonic()
    storm.join()
    assert shown - storm.last_change < 5, (command, shown - storm.last_change)
    return drill.finish()


def test_two_seconds_of_changes(top):
    code, transcript, _ = sit_out(TOUCH, top, 10)
    assert transcript.split(PROMPT)[1].startswith("\nThis question is withdrawn")
    assert code == 0 and " of 10 right." in transcript, transcript[-500:]


def test_changes_that_go_on(top):
    drill = Drill(top, 10)
    assert drill.has_question()
    storm = Storm(TOUCH, top, 120)
    code, transcript, errors = drill.finish()
    waited = time.monotonic() - drill.replied
    storm.stop()
    assert (code, errors) == (2, "pathdrill: the tree keeps changing\n"), transcript[-500:]
    assert "You got " in transcript and "no more questions" not in transcript, transcript[-500:]
    assert 10 <= waited <= 15, waited


def test_no_question_is_lost(number, command):
    """This tree is so small that every survey of it finds the same questions."""
    top = f"small{number}"
    os.makedirs(f"{top}/d")
    fill = f"touch f d/g; ln -s d/g l; cp -a . ../{top}.kept"
    subprocess.run(["sh", "-ec", fill], cwd=top, check=True)

    expected = set(re.findall(QUESTION, Drill(top, 1000).finish()[1]))
    code, transcript, _ = sit_out(command, top, 1000)
    asked = re.findall(QUESTION, transcript)
    assert code == 0 and "no more questions" in transcript, (command, transcript[-500:])
    assert len(expected) > 20 and expected <= set(asked), (command, expected - set(asked))
    assert len(asked) == len(set(asked)), (command, asked)


with ThreadPoolExecutor(4) as threads:
    list(threads.map(test_no_question_is_lost, range(len(STORMS)), STORMS))
test_two_seconds_of_changes(demo_tree("demo"))
os.mkdir("large")
with ThreadPoolExecutor(4) as threads:
    list(threads.map(demo_tree, [f"large/{number}" for number in range(300)]))
test_two_seconds_of_changes("large")
test_changes_that_go_on("large")
