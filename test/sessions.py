"""Runs a drill with $PROGRAM, and reads its questions as a student would."""
import codecs
import os
import re
import subprocess
import time

PROMPT = "or q to stop): "
CHOICE = r"  ([a-h])\) (.*)"


def unquote(word):
    """Has bash read a name as it's shown, as it would if a student pasted it."""
    if "'" not in word:
        return word
    return os.fsdecode(subprocess.check_output(["bash", "-c", f"printf %s {word}"]))


def opened(path):
    """Returns the identity of what a path leads to, or else the kernel's error."""
    try:
        return os.stat(path).st_ino
    except OSError as error:
        return error.strerror


def choices_in(screen):
    """Returns the letter and the words of each choice."""
    return re.findall(f"^{CHOICE}", screen, re.M)


class Question:
    def __init__(self, screen):
        self.screen = screen
        self.start = unquote(re.findall(r"^Your working folder is (.*)", screen, re.M)[-1])
        self.path = unquote(re.findall(r"if you open  (.*)", screen)[-1])
        self.whole = f"{self.start}/{self.path}"
        self.choices, self.letters = choices_in(screen), {}
        for letter, label in self.choices:
            if named := re.fullmatch(r"the (?:file|folder|link) (.*?)(?: itself)?", label):
                meaning = os.lstat(unquote(named[1])).st_ino
            else:
                meaning = label.removeprefix("an error: ")
            assert meaning not in self.letters, f"two choices are the same:\n{screen}"
            self.letters[meaning] = letter

    def letter_of(self, label):
        return {words: letter for letter, words in self.choices}[label]


class Drill:
    """A drill that's running. `screen` is what it has printed since the latest reply."""

    def __init__(self, top, count=None, seed=1, record=None):
        command = [os.environ["PROGRAM"], "drill", top, "--seed", str(seed)]
        command += ["-n", str(count)] if count else []
        command += [f"--record={record}"] if record else []
        pipes = dict.fromkeys(["stdin", "stdout", "stderr"], subprocess.PIPE)
        self.process = subprocess.Popen(command, bufsize=0, **pipes)
        self.decoder = codecs.getincrementaldecoder("utf-8")()  # A read may end mid-character.
        self.transcript = self.screen = ""

    def __enter__(self):
        return self

    def __exit__(self, *_):
        with self.process:
            self.process.kill()

    def has_question(self):
        """Waits until a question is open, or else for the end."""
        while not self.screen.endswith(PROMPT) and (piece := self.process.stdout.read(65536)):
            text = self.decoder.decode(piece)
            self.transcript, self.screen = self.transcript + text, self.screen + text
        return self.screen.endswith(PROMPT)

    def question(self):
        assert self.has_question(), self.screen
        return Question(self.screen)

    def reply(self, letter):
        self.screen, self.replied = "", time.monotonic()
        self.process.stdin.write(f"{letter}\n".encode())

    def finish(self, student=None):
        """Answers the rest, and returns the exit code, all the output and the messages. With no
        student it answers a, and doesn't look at the tree, which may be changing."""
        while self.has_question():
            self.reply(student(self.question()) if student else "a")
        return self.process.wait(60), self.transcript, self.process.stderr.read().decode()


def play(top, count, student, seed=1, record=None):
    """Answers each question with the letter that `student` picks, and returns all the output."""
    with Drill(top, count, seed, record) as drill:
        code, transcript, errors = drill.finish(student)
    assert code == 0, (transcript, errors)
    return transcript


def output_of(*arguments, replies=""):
    """Returns what a command prints. It has to succeed, and not hang."""
    command = [os.environ["PROGRAM"], *arguments]
    return subprocess.check_output(command, input=replies, text=True, timeout=60)
