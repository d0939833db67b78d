#!/usr/bin/env python3
"""Compares what $PROGRAM prints with --short and without, by a plain model of the short names."""
import os
import random
import re
import shlex
import subprocess
from collections import Counter
from pathlib import Path

import kernel
from misreadings import CANCELS
from practice import demo_tree
from sessions import CHOICE, choices_in, output_of, play
from students import noting, student_who_makes

PLACE = r"('/[^']*'|/[^\s:]*)"
ANSWER = rf"(the (?:file|folder|link) ){PLACE}(.*)"
VERDICT = r"(.*) Linux gives (.*)"
SPEAKS_OF_A_PLACE = (
    r"(^From |the (?:file|folder|link) |stays in |climbs to |enters |read from "
    rf"|fails, since (?:there's no )?|  is ){PLACE}"
)
seen = Counter()


def shorten(top, quoted, count=2):
    place = Path(shlex.split(quoted)[0])
    if not place.is_relative_to(top):
        seen["above the tree"] += 1
        return quoted
    kept = place.relative_to(Path(top).parent).parts[-count:]
    return quoted if kept == place.parts[1:] else "…/" + shlex.quote("/".join(kept))


def short_line(top, line):
    return re.sub(SPEAKS_OF_A_PLACE, lambda found: found[1] + shorten(top, found[2]), line)


def places_of(answers):
    found = [re.fullmatch(ANSWER, answer) for answer in answers]
    return [Path(shlex.split(it[2])[0]) for it in found if it]


def short_answer(top, answer, rivals):
    """It keeps the fewest names, from two, that no other place ends with, or else stays whole."""
    found = re.fullmatch(ANSWER, answer)
    if not found:
        return answer
    [place] = places_of([answer])
    for count in range(2, len(place.parts) + 1):
        kept = place.relative_to(Path(top).parent).parts[-count:]
        if not any(other != place and other.parts[-len(kept) :] == kept for other in rivals):
            seen[f"{count} names"] += 1
            return found[1] + shorten(top, found[2], count) + found[3]
    seen["whole"] += 1
    return answer


def listed_in(top, screen):
    """Reads a question's listing. The names in these trees need no quotes."""
    listing, listed, way = screen.split("Your working")[0], [Path(top)], []
    for indent, name in re.findall(r"(?m)^    ((?:  )*)([^ /\n]+)", listing):
        way[len(indent) // 2 :] = [name]
        listed.append(Path(top, *way))
    return listed


def short_transcript(top, transcript):
    expected = ""
    for screen in re.split(r"(?m)^(?=Question \d)", transcript):
        rivals = listed_in(top, screen) + places_of(label for _, label in choices_in(screen))
        for line in screen.splitlines():
            if found := re.fullmatch(CHOICE, line) or re.fullmatch(VERDICT, line):
                expected += f"{line[: found.start(2)]}{short_answer(top, found[2], rivals)}\n"
            else:
                expected += f"{short_line(top, line)}\n"
    return expected


def short_explanation(top, explanation):
    lines = explanation.splitlines()
    answer_line = r"(That leads to |  )(the (?:file|folder|link) .*)"
    answers = [re.fullmatch(answer_line, line) for line in lines]
    rivals = places_of(found[2] for found in answers if found)
    return [
        found[1] + short_answer(top, found[2], rivals) if found else short_line(top, line)
        for line, found in zip(lines, answers)
    ]


def drill_both_ways(top, replies, *options):
    """Returns the transcripts without --short and with it. Their records have to be the same."""
    whole = output_of("drill", top, *options, f"--record={top}.whole", replies=replies)
    short = output_of("drill", top, *options, f"--record={top}.short", "--short", replies=replies)
    assert Path(f"{top}.whole").read_bytes() == Path(f"{top}.short").read_bytes(), top
    assert short == short_transcript(top, whole), (whole, short)
    for screen in short.split("Your answer ("):
        labels = [label for _, label in choices_in(screen)]
        assert len(set(labels)) == len(labels), screen
    return whole, short


def test_ana_in_the_demo_tree():
    top, turns = demo_tree("practice"), []
    play(top, 10, noting(student_who_makes(CANCELS), turns), seed=1)
    replies = [letter for _, letter in turns]
    whole, short = drill_both_ways(top, "\n".join(replies) + "\n", "--seed", "1")
    assert "You got 4 of 10 right.\n" in whole and "You got 4 of 10 right.\n" in short, short

    listing = whole.split("Question 2 of 10\n")[1].split("Your working folder")[0]
    expected = f"""\
{listing}Your working folder is {shlex.quote(f"{top}/home/ana/logs")}
What do you get if you open  ../app/../logs

  a) the folder …/releases/logs
  b) the folder …/ana/logs
  c) an error: No such file or directory
  d) the link …/srv/current itself

Your answer (a-d, or q to stop):\x20
No. Linux gives the folder …/releases/logs

  ..            climbs to …/home/ana
  app           is a link to ../../srv/current, read from …/home/ana
    ..          climbs to …/practice/home
    ..          climbs to …/practice
"""
    assert replies[1] == "b" and short.split("Question 2 of 10\n")[1].startswith(expected), short

    shown = output_of("explain", top, "home/ana/stable", "--short")
    target = shlex.quote(f"{top}/srv/releases/v1")
    assert f"  is a link to {target}\n    {shlex.quote(top)}  is absolute" in shown, shown
    assert shown.endswith("""\
That leads to the folder …/releases/v1
By reading an absolute target as a relative one:
  an error: No such file or directory
By stopping at a link that ends the path:
  the link …/ana/stable itself
"""), shown


def test_a_choice_that_would_fit_two_folders():
    for folder in ["t/srv/app/logs", "t/home/app/logs"]:
        os.makedirs(folder)
    os.symlink("../../../srv/app/logs", "t/home/app/logs/live")
    shown = output_of("drill", "t", "--short", "--seed", "1", "-n", "1", replies="b\n")
    assert """
  a) the folder …/t/home
  b) the folder …/srv/app/logs
  c) an error: No such file or directory
  d) the link …/logs/live itself
""" in shown, shown
    assert "\nRight. Linux gives the folder …/srv/app/logs\n" in shown, shown
    assert "  enters …/app/logs\n\nYou got" in shown, shown


def test_a_mistake_that_would_have_the_true_answers_words():
    for folder in ["u/live/site", "u/staging/site/v2"]:
        os.makedirs(folder)
    for file in ["u/live/site/notes", "u/staging/site/notes"]:
        Path(file).touch()
    os.symlink("../../staging/site/v2", "u/live/site/current")
    shown = output_of("explain", "u", "current/../notes", "--from", "live/site", "--short")
    assert shown.endswith("""
  notes      is the file …/site/notes
That leads to the file …/staging/site/notes
By canceling .. against the name before it:
  the file …/live/site/notes
By counting the link itself as a folder to climb out of:
  an error: No such file or directory
"""), shown


def test_random_trees():
    for seed in range(60):
        rng = random.Random(seed)
        os.mkdir(f"class {seed}")

        # The folders in the tree are named a, b and c too.
        top = kernel.make_tree(rng, f"class {seed}/{rng.choice(['a', 'my tree'])}")
        replies = "".join(f"{rng.choice('abcd')}\n" for _ in range(40))
        drill_both_ways(top, replies, "-n", "40", "--seed", str(seed))

        for _ in range(15):
            way_in = rng.choice(["", "", f"../{os.path.basename(top)}/"])
            command = [os.environ["PROGRAM"], "explain", top]
            command += [f"{way_in}a/{kernel.random_path(rng, top, 4)}"]
            whole, short = [
                subprocess.run(command + options, capture_output=True, text=True, timeout=60)
                for options in [[], ["--short"]]
            ]
            expected = short_explanation(top, whole.stdout)
            assert short.stdout.splitlines() == expected, (whole, short)
            assert (short.returncode, short.stderr) == (whole.returncode, whole.stderr), short
            seen["explained"] += short.returncode == 0
    assert all(seen[kind] >= 5 for kind in ["3 names", "4 names", "whole", "above the tree"]), seen
    assert seen["explained"] > 600, seen


test_ana_in_the_demo_tree()
test_a_choice_that_would_fit_two_folders()
test_a_mistake_that_would_have_the_true_answers_words()
test_random_trees()
