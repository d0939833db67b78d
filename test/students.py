"""Students for `play`. Each takes a question, and returns the letter that she picks."""
import os

import kernel
from misreadings import read
from sessions import opened


def expert(question):
    return question.letters[opened(question.whole)]


def skeptic(question):
    """Answers rightly, and checks that an answer which is a place can really be opened."""
    assert not os.path.exists(question.whole) or kernel.can_open(question.whole), question.screen
    return expert(question)


def student_who_makes(*mistakes):
    """She answers by the first of her mistakes that gets the question wrong."""

    def student(question):
        truth, *readings = [read(question.start, question.path, it)[0] for it in [None, *mistakes]]
        return question.letter_of(next((wrong for wrong in readings if wrong != truth), truth))

    return student


def noting(student, turns):
    """Has a student add each question to `turns`, with the letter that she picked."""

    def note(question):
        turns.append((question, student(question)))
        return turns[-1][1]

    return note
