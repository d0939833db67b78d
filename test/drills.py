#!/usr/bin/env python3
"""Plays whole drills against $PROGRAM on the real disk, as several kinds of student."""
import os
import re
import subprocess

PROMPT = b"or q to stop): "


def make_tree(name, files, links):
    top = os.path.realpath(name)
    for place in files + list(links):
        os.makedirs(os.path.dirname(f"{top}/{place}"), exist_ok=True)
    for place in files:
        open(f"{top}/{place}", "w").close()
    for place, target in links.items():
        os.symlink(target.replace("TOP", top), f"{top}/{place}")
    return top


def classroom(name):
    return make_tree(
        name,
        ["home/ana/notes", "home/ana/work/notes", "srv/notes", "srv/v/notes", "srv/v/2/run"],
        {
            "srv/current": "v/2",
            "srv/old": "v/0",
            "srv/loop": "loop",
            "home/ana/app": "../../srv/current",
            "home/ana/fixed": "TOP/srv/v/2",
            "home/ana/work/todo": "../notes",
        },
    )


def unquote(word):
    """Has bash read a name as it's shown, as it would if a student pasted it."""
    if "'" not in word:
        return word
    return os.fsdecode(subprocess.check_output(["bash", "-c", f"printf %s {word}"]))


def opened(path):
    """Returns the identity of what a path leads to, or else the kernel's error."""
    try:
        return os.stat(path).st_ino
    except OSError as error:
        return error.strerror


class Question:
    def __init__(self, screen):
        self.start = unquote(re.findall(r"^Your working folder is (.*)", screen, re.M)[-1])
        self.path = unquote(re.findall(r"if you open  (.*)", screen)[-1])
        self.whole = f"{self.start}/{self.path}"
        self.letters = {}
        for letter, label in re.findall(r"^  ([a-h])\) (.*)", screen, re.M):
            if named := re.fullmatch(r"the (?:file|folder|link) (.*?)(?: itself)?", label):
                meaning = os.lstat(unquote(named[1])).st_ino
            else:
                meaning = label.removeprefix("an error: ")
            assert meaning not in self.letters, f"two choices are the same:\n{screen}"
            self.letters[meaning] = letter


def play(top, count, student, seed=1):
    """Answers each question with the letter that `student` picks, and returns all the output."""
    command = [os.environ["PROGRAM"], "drill", top, "-n", str(count), "--seed", str(seed)]
    with subprocess.Popen(command, stdin=subprocess.PIPE, stdout=subprocess.PIPE, bufsize=0) as run:
        transcript, screen = b"", b""
        while piece := run.stdout.read(65536):
            transcript, screen = transcript + piece, screen + piece
            if screen.endswith(PROMPT):
                run.stdin.write(student(Question(screen.decode())).encode() + b"\n")
                screen = b""
    assert run.returncode == 0, transcript
    return transcript.decode()


def expert(question):
    return question.letters[opened(question.whole)]


def canceler(question):
    slash = "/" if question.path.endswith("/") else ""
    return question.letters[opened(os.path.normpath(question.whole) + slash)]


def test_the_kernel_gets_full_marks():
    top = classroom("expert")
    os.link(f"{top}/srv/v/2/run", f"{top}/srv/v/run")
    os.link(f"{top}/srv/v/2/run", f"{top}/srv/run")
    output = play(top, 300, expert)
    assert output.endswith("You got 300 of 300 right.\n") and "  * " not in output, output


def test_a_student_who_cancels_is_found_out():
    top = classroom("canceler")
    for seed in range(10):
        summary = play(top, 10, canceler, seed).split("You got")[1]
        assert "Likely" in summary, summary
        assert re.findall(r"\* (\w+)", summary) == ["canceling"], summary


def test_odd_names_are_safe_and_exact():
    names = ["caf\u00e9", "cafe\u0301", "a b", "a b ", "it's", "x\ny", "\x1b[2J", "\udcff", "-n"]
    files = [f"in/{folder}/{name}" for folder in ["one", "two"] for name in names]
    top = make_tree("odd \udcfe", files + ["in/two/\udc80/f"], {"in/one/\t": "../two/\udc80"})
    output = play(top, 40, expert)
    assert output.endswith("You got 40 of 40 right.\n") and "\x1b" not in output, output


def relink(link, target):
    os.symlink(target, f"{link}.new")
    os.replace(f"{link}.new", link)


def test_a_change_withdraws_the_question():
    changes = {
        "retargeted": (lambda top: relink(f"{top}/link", "a"), True),
        "made again alike": (lambda top: relink(f"{top}/link", "a/b"), True),
        "target removed": (lambda top: os.rmdir(f"{top}/a/b"), True),
        "mode changed": (lambda top: os.chmod(f"{top}/a", 0o751), True),
        "unrelated": (lambda top: os.mkdir(f"{top}/a/unrelated"), False),
    }
    for name, (change, is_withdrawn) in changes.items():
        top = make_tree(name, [], {"link": "a/b"})
        os.makedirs(f"{top}/a/b")
        pending = [change]

        def slow_expert(question):
            letter = expert(question)
            if pending:
                pending.pop()(top)
            return letter

        note = " 1 question was withdrawn." if is_withdrawn else ""
        output = play(top, 1, slow_expert)
        assert output.endswith(f"You got 1 of 1 right.{note}\n"), (name, output)


def test_a_large_tree():
    files = [f"d{n % 200}/e{n}/notes" for n in range(10_000)]
    links = {f"d{n % 200}/e{n}/next": f"../../d{(n + 1) % 200}/e{n + 1}" for n in range(10_000)}
    assert play(make_tree("large", files, links), 20, expert).endswith("You got 20 of 20 right.\n")


test_the_kernel_gets_full_marks()
test_a_student_who_cancels_is_found_out()
test_odd_names_are_safe_and_exact()
test_a_change_withdraws_the_question()
test_a_large_tree()
