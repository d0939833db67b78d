#!/usr/bin/env python3
"""Tries records and reports on the real disk: the owner's cases, odd names, kills and refusals."""
import os
import re
import resource
import stat
import subprocess

from misreadings import CANCELS, FILE_AS_FOLDER, read
from practice import demo_tree
from sessions import Drill, opened, output_of, play
from students import expert, noting, student_who_makes
from user import obey_modes, restrict

PROGRAM = os.environ["PROGRAM"]


def tree_of_one_file(name, file):
    os.makedirs(os.path.dirname(f"{name}/{file}"))
    open(f"{name}/{file}", "w").close()
    return os.path.realpath(name)


def run(*arguments, **options):
    command = [PROGRAM, *arguments]
    options |= {"input": "a\n" * 9, "capture_output": True, "text": True, "timeout": 60}
    return subprocess.run(command, **options)


def in_bash(command):
    script = f'pathdrill() {{ "$PROGRAM" "$@"; }}\n{command}'
    return subprocess.check_output(["bash", "-c", script], text=True, timeout=60)


def snapshot():
    """Returns what any write here would change."""
    names = ["."] + [f"{at}/{name}" for at, inner, files in os.walk(".") for name in inner + files]
    return {name: (os.lstat(name).st_ctime_ns, os.lstat(name).st_size) for name in names}


def test_a_student_who_cancels_and_then_learns():
    top, canceler, turns = demo_tree("learning"), student_who_makes(CANCELS), []
    first = play(top, 10, noting(canceler, turns), record="ana")
    assert first == play(top, 10, canceler) and "You got 4 of 10 right.\n" in first, first
    lines = output_of("report", "ana").split("\n")
    question = [asked for asked, letter in turns if letter != expert(asked)][-1]
    answer = read(question.start, question.path, CANCELS)[0]
    assert lines[:3] == [
        "ana: 4 of 10 right.",
        f"  Likely (6 of 6): {CANCELS}",
        f"    pathdrill explain {top} {question.path} --from {question.start}",
    ], lines
    assert f"By {CANCELS}:\n  {answer}\n" in in_bash(lines[2])

    summary = play(top, 6, expert, seed=2, record="ana").split("You got ")[1]
    assert summary.startswith("6 of 6 right.\nIn all, 10 of 16 right.\n\nSince corrected"), summary
    assert re.findall(r"\* (.*)", summary) == [CANCELS], summary
    report = output_of("report", "ana")
    subprocess.run(["rm", "-r", top], check=True)
    assert output_of("report", "ana") == report


def test_a_returning_student_gets_new_questions():
    top, asked = demo_tree("returning"), set()

    def student(question):
        asked.add((question.start, question.path))
        return expert(question)

    for _ in range(2):
        play(top, 10, student, record="ben")
    assert len(asked) == 20, asked


def slasher(question):
    assert question.path.endswith("/"), question.screen
    return question.letters[opened(question.whole.rstrip("/"))]


def test_trees_of_one_file():
    top = tree_of_one_file("one", "f")
    for _ in range(2):
        assert "You got 3 of 3 right.\n" in play(top, 10, expert, record="cy")
    assert output_of("report", "cy").startswith("cy: 6 of 6 right.\n")

    play(tree_of_one_file("dash", "-x/it's here"), 2, slasher, record="di")
    assert f"By {FILE_AS_FOLDER}:" in in_bash(output_of("report", "di").split("\n")[2])
    table = output_of("report", "cy", "di").split("\n\n")[1].split("\n")
    assert re.split("  +", table[1]) == [FILE_AS_FOLDER, "2", "1", "0", "0"], table


def test_a_command_runs_whatever_the_names():
    def student(question):
        return question.letters[opened(os.path.normpath(question.whole))]

    names = ["-", "--", "--from", "-h", "~", "a=b", "#", "*", "$(x)", "x\ny", "\x1b[2J'", "\udcff1"]
    for name in names + ["cafe\u0301", "\U0010feff", '"\\', "{a,b}", "!!"]:
        top, record = tree_of_one_file(f"./tree {name}", name), f"./{name}"
        play(top, 3, student, record=record)
        lines = output_of("report", record).split("\n")
        assert f"By {FILE_AS_FOLDER}:" in in_bash(lines[2]), lines
        assert in_bash(f"cat {lines[0].removesuffix(': 0 of 3 right.')}").count("\n") == 4, lines


def test_a_drill_that_is_killed():
    top = demo_tree("killed")
    with Drill(top, record="ed") as drill:
        for turn in range(4):
            letter = expert(drill.question())
            if turn == 2:
                os.chmod(top, 0o751)
            drill.reply(letter)
        assert "Question 4 of 10" in drill.question().screen
        check_refusal(top, "ed", "another drill")
        report = output_of("report", "ed")
        assert report.startswith("ed: 3 of 3 right.\n"), report
        drill.process.kill()
    assert output_of("report", "ed") == report
    assert "\nIn all, 4 of 4 right.\n" in play(top, 1, expert, record="ed")


def test_a_disk_that_fills():
    top = demo_tree("full")
    for room in [0, 7, 100, 900, 1500]:
        record = f"full{room}"
        limit = (resource.RLIMIT_FSIZE, (room, room))
        drill = run("drill", top, "--record", record, preexec_fn=lambda: resource.setrlimit(*limit))
        seen = drill.stdout.count("Linux gives")
        score = f"{drill.stdout.count('Right.')} of {seen} right.\n"
        assert drill.returncode == 2 and f"You got {score}" in drill.stdout, drill
        assert output_of("report", record).startswith(f"{record}: {score}")
        play(top, 1, expert, record=record)
        assert f" of {seen + 1} right.\n" in output_of("report", record)


def test_half_an_answer_is_cut_off():
    top = demo_tree("torn")
    play(top, 2, expert, record="fay")
    os.truncate("fay", os.path.getsize("fay") - 9)
    assert "\nIn all, 2 of 2 right.\n" in play(top, 1, expert, record="fay")
    assert output_of("report", "fay").startswith("fay: 2 of 2 right.\n")


def test_a_record_that_enters_the_tree_during_a_drill():
    top = demo_tree("entered")
    for move in [os.rename, os.link]:
        record = move.__name__
        with Drill(top, record=record) as drill:
            drill.reply(expert(drill.question()))
            drill.question()
            move(record, f"{top}/{record}")
            before = snapshot()
            drill.reply("a")
            assert not drill.has_question(), drill.screen
            code, _, _ = drill.finish()
        assert code == 2 and drill.screen == "\nYou got 1 of 1 right.\n", drill.screen
        assert snapshot() == before


def check_refusal(top, record, reason):
    before = snapshot()
    drill = run("drill", top, "--record", record)
    assert (drill.returncode, drill.stdout) == (2, "") and reason in drill.stderr, drill
    assert snapshot() == before, record


def test_refusals():
    top = demo_tree("T")
    os.symlink("T/new", "dangling")
    os.symlink(f"{top}/etc", "door")
    os.link("T/etc/app.conf", "hard")
    for record in ["dangling", "door/new", "hard", "door/./../new", "T", "T/srv/previous"]:
        check_refusal(top, record, "practice tree")

    os.mkfifo("pipe")
    os.mknod("socket", stat.S_IFSOCK | 0o666)
    with open("huge", "w") as huge:
        huge.truncate(1 << 40)
    others = {"pipe": "pipe", "socket": "socket", "/dev/null": "device", ".": "folder"}
    for record, reason in {**others, "huge": "isn't a record", "none/new": "no such"}.items():
        check_refusal(top, record, reason)
        report = run("report", record)
        assert report.returncode == 2 and record in report.stderr, report
    os.remove("huge")


def test_a_record_behind_a_link():
    top = demo_tree("linked")
    os.mkdir("class")
    os.symlink("class/gus", "gus")
    for _ in range(2):
        play(top, 1, expert, record="gus")
    assert output_of("report", "class/gus", "gus").startswith("class/gus: 2 of 2 right.\n\n")


def test_modes():
    top = demo_tree("modes")
    for record, mode in [("read-only", 0o444), ("write-only", 0o222)]:
        open(record, "w").close()
        restrict(record, mode)
        check_refusal(top, record, "denied")
    assert output_of("report", "read-only").startswith("read-only: 0 of 0 right.\n")

    # A class may hand in its records through a folder that students can't list.
    os.mkdir("drop")
    restrict("drop", 0o333)
    play(top, 1, expert, record="drop/hal")
    restrict("drop", 0o555)
    check_refusal(top, "drop/ida", "denied")
    assert "\nIn all, 2 of 2 right.\n" in play(top, 1, expert, record="drop/hal")

    os.link(f"{top}/etc/app.conf", "hidden")
    restrict(f"{top}/etc", 0o111)
    check_refusal(top, "hidden", "couldn't be read")


def test_a_long_record():
    top = demo_tree("long")
    play(top, 100, lambda question: "a", record="jo")
    with open("jo") as record:
        heading, answers = record.readline(), record.read()
    with open("jo", "w") as record:
        record.write(heading + answers * 200)
    assert " of 20010 right.\n" in play(top, 10, expert, record="jo")
    assert " of 20010 right.\n" in output_of("report", "jo")


test_a_student_who_cancels_and_then_learns()
test_a_returning_student_gets_new_questions()
test_trees_of_one_file()
test_a_command_runs_whatever_the_names()
test_a_drill_that_is_killed()
test_a_disk_that_fills()
test_half_an_answer_is_cut_off()
test_a_record_that_enters_the_tree_during_a_drill()
test_refusals()
test_a_record_behind_a_link()
test_a_long_record()
obey_modes()
test_modes()
