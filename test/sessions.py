"""Runs a drill with $PROGRAM, and reads its questions as a student would."""
import os
import re
import subprocess

import kernel

PROMPT = b"or q to stop): "


def unquote(word):
    """Has bash read a name as it's shown, as it would if a student pasted it."""
    if "'" not in word:
        return word
    return os.fsdecode(subprocess.check_output(["bash", "-c", f"printf %s {word}"]))


def opened(path):
    """Returns the identity of what a path leads to, or else the kernel's error."""
    try:
        return os.stat(path).st_ino
    except OSError as error:
        return error.strerror


class Question:
    def __init__(self, screen):
        self.screen = screen
        self.start = unquote(re.findall(r"^Your working folder is (.*)", screen, re.M)[-1])
        self.path = unquote(re.findall(r"if you open  (.*)", screen)[-1])
        self.whole = f"{self.start}/{self.path}"
        self.letters = {}
        for letter, label in re.findall(r"^  ([a-h])\) (.*)", screen, re.M):
            if named := re.fullmatch(r"the (?:file|folder|link) (.*?)(?: itself)?", label):
                meaning = os.lstat(unquote(named[1])).st_ino
            else:
                meaning = label.removeprefix("an error: ")
            assert meaning not in self.letters, f"two choices are the same:\n{screen}"
            self.letters[meaning] = letter


def play(top, count, student, seed=1, record=None):
    """Answers each question with the letter that `student` picks, and returns all the output."""
    command = [os.environ["PROGRAM"], "drill", top, "-n", str(count), "--seed", str(seed)]
    command += [f"--record={record}"] if record else []
    with subprocess.Popen(command, stdin=subprocess.PIPE, stdout=subprocess.PIPE, bufsize=0) as run:
        transcript, screen = b"", b""
        while piece := run.stdout.read(65536):
            transcript, screen = transcript + piece, screen + piece
            if screen.endswith(PROMPT):
                run.stdin.write(student(Question(screen.decode())).encode() + b"\n")
                screen = b""
    assert run.returncode == 0, transcript
    return transcript.decode()


def expert(question):
    return question.letters[opened(question.whole)]


def skeptic(question):
    """Answers rightly, and checks that an answer which is a place can really be opened."""
    assert not os.path.exists(question.whole) or kernel.can_open(question.whole), question.screen
    return expert(question)


def output_of(*arguments, replies=""):
    """Returns what a command prints. It has to succeed, and not hang."""
    command = [os.environ["PROGRAM"], *arguments]
    return subprocess.check_output(command, input=replies, text=True, timeout=60)
