"""Makes random trees on the real disk, and asks the kernel what the program should say of them."""
import os
from shlex import quote

NAMES = ["a", "b", "c"]


def random_path(rng, top, most_names):
    names = rng.choices(NAMES * 2 + ["..", "..", ".", ""], k=rng.randint(1, most_names))
    path = "/".join(names).lstrip("/") or "."
    return f"{top}/{path}" if rng.random() < 0.15 else path


def fill(rng, top, folder, depth):
    """Fills a new folder at random, and returns it with all the folders below it."""
    os.mkdir(folder)
    folders = [folder]
    for name in NAMES:
        place, roll = f"{folder}/{name}", rng.random()
        if roll < 0.4 and depth < 3:
            folders += fill(rng, top, place, depth + 1)
        elif roll < 0.8:
            os.symlink(random_path(rng, top, 3), place)
        elif roll < 0.95:
            open(place, "w").close()
    return folders


def make_tree(rng, name):
    """Makes a random tree that's sure to have a question in it, and returns its top."""
    top = os.path.realpath(name)
    os.mkdir(top)
    open(f"{top}/file", "w").close()
    fill(rng, top, f"{top}/a", 0)
    return top


def places_in(folder):
    """Lists all that this user can find and examine below a folder, a folder before its names."""
    found = []
    for name in sorted(os.listdir(folder)) if can_open(folder) else []:
        place = f"{folder}/{name}"
        if os.path.lexists(place):
            found.append(place)
        if os.path.isdir(place) and not os.path.islink(place):
            found += places_in(place)
    return found


def reach(path, flags=0):
    """Returns the place where the kernel arrives, in one lookup."""
    handle = os.open(path, os.O_PATH | flags)
    place = os.readlink(f"/proc/self/fd/{handle}")
    os.close(handle)
    return place


def can_open(path):
    """Whether it's a regular file or a folder, and this user really can open it for reading."""
    if not (os.path.isfile(path) or os.path.isdir(path)):
        return False
    try:
        os.close(os.open(path, os.O_RDONLY))
        return True
    except PermissionError:
        return False


def describe(place):
    if os.path.islink(place):
        return f"the link {quote(place)} itself"
    return f"the {'folder' if os.path.isdir(place) else 'file'} {quote(place)}"


def answer(start, path):
    try:
        return describe(reach(os.path.join(start, path)))
    except OSError as error:
        return f"an error: {error.strerror}"


def route(top, start, path):
    """Returns the whole text of a path's route, by having the kernel take it a name at a time."""
    rows, followed = [], []

    def walk(at, path, open_links):
        """Returns where the path ends, or None if it fails."""

        def note(word, action):
            rows.append(("  " * (len(open_links) + 1) + quote(word), action))

        rest = path
        if path.startswith("/"):
            at = top if f"{path}/".startswith(f"{top}/") else "/"
            rest = path.removeprefix(at)
            note(at, "is absolute, so the route starts again there")
        for name in [name for name in rest.split("/") if name] + [""] * path.endswith("/"):
            try:
                place = reach(f"{at}/{name}", os.O_NOFOLLOW)
            except FileNotFoundError:
                return note(name, f"fails, since there's no {quote(os.path.join(at, name))}")
            except NotADirectoryError:
                return note(name or "/", f"fails, since {quote(at)} isn't a folder")
            if place in open_links:
                return note(name, f"is {quote(place)} again, so the links go round in a circle")
            if os.path.islink(place):
                if len(followed) == 40:
                    return note(name, "fails, since Linux follows at most 40 links")
                followed.append(place)
                target = os.readlink(place)
                origin = "" if target.startswith("/") else f", read from {quote(at)}"
                note(name, f"is a link to {quote(target)}{origin}")
                place = walk(at, target, open_links + [place])
                if place is None:
                    return None
            elif name:
                arrives = "enters" if os.path.isdir(place) else "is the file"
                verb = {".": "stays in", "..": "climbs to"}.get(name, arrives)
                note(name, f"{verb} {quote(place)}")
            at = place
        return at

    # The single steps have to add up to the kernel's own lookup of the whole path.
    end, whole = walk(start, path, []), answer(start, path)
    assert describe(end) == whole if end else whole.startswith("an error"), (start, path, end)
    width = max(len(word) for word, _ in rows)
    return "".join(f"{word:{width}}  {action}\n" for word, action in rows)
