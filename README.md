# pathdrill

Surveys an instructor's practice tree on Linux, and asks multiple-choice questions about where its
paths lead. The wrong choices include the places that common mistakes lead to, so an answer shows
which mistake a student is making. The drill then shows the true route, and picks the next question
to confirm the mistake, tell it from another, or look for a new one.

    stet build -o tmp/pathdrill
    demo/make-tree.sh tmp/practice        # or use any folder that has some symbolic links
    tmp/pathdrill survey tmp/practice     # which mistakes it can reveal, and what to add
    tmp/pathdrill drill tmp/practice      # ten questions. -n sets how many, and --seed repeats them
    tmp/pathdrill explain tmp/practice current/../notes --from srv

`explain` shows one path, for going over it in class. With the tree's own path shortened:

    From …/srv:
      current     is a link to releases/v2, read from …/srv
        releases  enters …/srv/releases
        v2        enters …/srv/releases/v2
      ..          climbs to …/srv/releases
      notes       is the file …/srv/releases/notes
    That leads to the file …/srv/releases/notes
    By canceling .. against the name before it:
      the file …/srv/notes

The exit code is 0 whatever the score, 1 if no question could be set or the path can't be explained,
and 2 for a wrong command line or a tree that can't be read.

## The mistakes
| A student who | Expects |
|-|-|
| cancels `..` against the name before it | `link/../x` to be `x` |
| reads a link's target from the working folder | `a/link`, a link to `x`, to be `x` and not `a/x` |
| counts the link itself as a folder | `a/link`, a link to `../x`, to be `a/x` and not `x` |
| reads an absolute target as a relative one | `a/link`, a link to `/x`, to be `a/x` |
| stops at a link that ends the path | to open the link itself |
| follows only the first link of a chain | to open the second link itself |
| lets `..` or a final slash follow a file | `file/` and `file/..` to work |

## What's proved, and what's only tested
Proved:
- A verdict is given only after a check that began after the student's reply, in which the file
  system gave the expected answer and every name that the question watches was as surveyed.
  Choosing the names to watch, and reading the system's replies, are only tested.
- A verdict or the summary gives a mistake's lesson only if the path, read under that mistake,
  leads to exactly an answer that the student chose. A right answer is blamed on nothing.
- No two of a question's choices have the same words, are the same answer or name the same inode,
  and the right answer is among them.
- Some mistake gets each question wrong.
- The program changes no file. The compiler checks this one.

Only tested:
- That routes are the ones Linux takes. They're compared with the kernel's in random trees.
- That each mistake reads a path as the table says, and that its answer is among the choices.
- The choice of questions and the weighing of answers. On a tree with every sort of link, simulated
  students with one mistake are diagnosed in 10 questions, and those with two in 24.
- What's printed, and the matching of a typed letter to its choice.

The check is a series of system calls and takes no lock, so it can miss a change that's made in the
instant between it and the verdict.
