"""A plain model of the mistakes, written from README.md's table. It reads the real disk."""
import os

import kernel

CANCELS = "canceling .. against the name before it"
FROM_WORKING_FOLDER = "reading a link's target from the working folder"
LINK_AS_FOLDER = "counting the link itself as a folder to climb out of"
ABSOLUTE_AS_RELATIVE = "reading an absolute target as a relative one"
STOPS_AT_LINK = "stopping at a link that ends the path"
FOLLOWS_ONE_LINK = "following only the first link of a chain"
FILE_AS_FOLDER = "letting .. or a final slash follow a file"
MISTAKES = [
    CANCELS,
    FROM_WORKING_FOLDER,
    LINK_AS_FOLDER,
    ABSOLUTE_AS_RELATIVE,
    STOPS_AT_LINK,
    FOLLOWS_ONE_LINK,
    FILE_AS_FOLDER,
]


def split(path, mistake):
    """Returns the names that a student reads, with "/" for a final slash."""
    names = []
    for name in filter(None, path.split("/")):
        moves = [index for index, earlier in enumerate(names) if earlier != "."]
        if mistake == CANCELS and name == ".." and moves and names[moves[-1]] != "..":
            del names[moves[-1] :]
        else:
            names.append(name)
    return names + ["/"] * path.endswith("/")


def read(start, path, mistake):
    """Returns the answer under a mistake, or under None, and the places that it depends on."""
    at, waiting, visited = "/" if path.startswith("/") else start, split(path, mistake), {start}
    followed, is_in_chain = 0, False
    while waiting:
        name = waiting.pop(0)
        if not os.path.isdir(at) and not (mistake == FILE_AS_FOLDER and name in ["..", "/"]):
            return "an error: Not a directory", visited
        place = at if name == "/" else os.path.normpath(os.path.join(at, name))
        visited.add(place)
        if not os.path.lexists(place):
            return "an error: No such file or directory", visited
        stops = mistake == STOPS_AT_LINK or (mistake == FOLLOWS_ONE_LINK and is_in_chain)
        if not os.path.islink(place) or (stops and not waiting):
            at = place
            continue

        followed, is_in_chain = followed + 1, is_in_chain or not waiting
        if followed > 40:
            return "an error: Too many levels of symbolic links", visited
        target = os.readlink(place)
        names = split(target, mistake)
        if target.startswith("/") and mistake != ABSOLUTE_AS_RELATIVE:
            at = "/"
        elif mistake == FROM_WORKING_FOLDER:
            at = start
        elif mistake == LINK_AS_FOLDER and [name for name in names if name != "."][:1] == [".."]:
            names.remove("..")
        waiting = names + waiting
    return kernel.describe(at), visited


def files_of(start, path):
    """Returns each place that any reading looks up, whether or not it exists, and those above."""
    places = set()
    for mistake in [None] + MISTAKES:
        for place in read(start, path, mistake)[1]:
            while place not in places:
                places.add(place)
                place = os.path.dirname(place)
    return places
