# pathdrill

Surveys an instructor's practice tree on Linux, and asks multiple-choice questions about where its
paths lead. The wrong choices include the places that common mistakes lead to, so an answer shows
which mistake a student is making. The drill then shows the true route, and picks the next question
to confirm the mistake, tell it from another, or look for a new one.

    stet build -o tmp/pathdrill
    demo/make-tree.sh tmp/practice        # or use any folder that has some symbolic links
    tmp/pathdrill survey tmp/practice     # which mistakes it can reveal, and what to add
    tmp/pathdrill drill tmp/practice      # ten questions. -n sets how many, and --seed repeats them
    tmp/pathdrill explain tmp/practice current/../notes --from srv
    tmp/pathdrill drill tmp/practice --record tmp/ana  # go on from Ana's answers, and add to them
    tmp/pathdrill report tmp/ana tmp/ben               # what each student gets wrong

`explain` shows one path, for going over it in class. For a projector, it and `drill` take
`--short`, which writes a place in the tree as `…/` and its last two names:

    From …/practice/srv:
      current     is a link to releases/v2, read from …/practice/srv
        releases  enters …/srv/releases
        v2        enters …/releases/v2
      ..          climbs to …/srv/releases
      notes       is the file …/releases/notes
    That leads to the file …/releases/notes
    By canceling .. against the name before it:
      the file …/srv/notes

Two choices that would then read the same keep more names, and so does a verdict that gives one of
them. Steps and `explain`'s answers don't, so two different places can read the same there. Below, T
stands for the tree's whole path.

A question's right answer is an error, or a regular file or a folder that you may open for reading.
So run `survey` as a student would. It names the files that no question can end at, and the links
that get no questions because they leave the tree and come back, as they do through a linked /home:

    No question ends at T/etc/app.conf: permission denied.
    T/home/ana/stable leaves the tree and comes back to T/srv/releases/v1. Link straight there to get questions on it.

Questions are built around a sample of each sort of link. So a few links to readable files can be
missed among very many of the same sort to private ones, and `survey` may then ask for a link that's
already there.

Absurdly deep trees are slow. A survey takes about 4 seconds at 300 nested folders, and thousands of
them, or dozens of chained links with very long targets, can take minutes.

The exit code is 0 whatever the score, 1 if no question could be set or the path can't be explained,
and 2 for a wrong command line, a tree that can't be read, a record that's refused, skipped or can't
be saved, or input or output that fails.

## Records and reports
A record is one student's file, which is created if it's missing. Each answer is saved before its
verdict appears, and the next drill goes on from those answers, in any tree. It asks a saved
question again only to test a mistake that no new one can, or if no new one is left. One drill at a
time can use a record, and it can't be in the practice tree by any name. It's text: a heading, and a
line of JSON for each answer. Nothing stops a student from editing their own.

`report` needs no tree, and works while drills are running. It gives each student's findings, with a
command for going over the latest answer behind a likely one, and then counts students by mistake:

    ana: 4 of 10 right.
      Likely (6 of 6): canceling .. against the name before it
        pathdrill explain T current/../notes --from T/srv

    Mistake                                               Tested  Likely  Possible  Since corrected
    canceling .. against the name before it                    1       1         0                0
    …

With 280,000 saved answers, a report takes half a second, and each question a third of one. A record
that has a second hard link costs a new survey for each answer, in case that link is in the tree.

## The mistakes
| A student who | Expects |
|-|-|
| cancels `..` against the name before it | `link/../x` to be `x` |
| reads a link's target from the working folder | `a/link`, a link to `x`, to be `x` and not `a/x` |
| counts the link itself as a folder | `a/link`, a link to `../x`, to be `a/x` and not `x` |
| reads an absolute target as a relative one | `a/link`, a link to `/x`, to be `a/x` |
| stops at a link that ends the path | to open the link itself |
| follows only the first link of a chain | to open the second link itself |
| lets `..` or a final slash follow a file | `file/` and `file/..` to work |

## What's proved, and what's only tested
Proved, with where each proof stops:
- A verdict is given only after a check that began after the student's reply, in which the file
  system gave the expected answer and every name that the question watches was as surveyed. That
  covers whether it exists, its kind, inode, device, mode, owner and group, and its time of last
  change, or for a folder its time of creation. Spelling the paths for the system calls, reading a
  link's target and a time of creation, and recognizing "too many links" are only tested.
- A question whose answer is a place is asked, or counted by `survey`, only after that place was
  found to open. A verdict on it is given only after that was found again, after the reply. That
  means that it opened as a regular file, or that it's a folder which Linux says this user may read.
- Each file that the survey found is either among those that no question ends at, with the reason
  that trying it gave, or it opened. The wording and order of those lines are only tested.
- Each link that the survey found, and whose route was found to leave the tree, is listed if Linux
  brings it back, with the place that Linux gave. No other link is. Finding whether a route leaves,
  and the wording and order of those lines, are only tested.
- A question watches its working folder, the place of every step that the resolver takes in any
  reading, and the folders above those. Finding the folder above a place is only tested.
- `explain` shows an answer and a route only after such a check of that answer and that route's
  steps. The mistakes' answers that it lists come from the survey alone. `survey` counts a question
  only after the file system has given its answer.
- The search for a question takes at most one new survey, however busy the tree is. A withdrawal
  may bring one more before it.
- For today's drill, the summary is given only confirmed answers, and no more than were graded, so a
  withdrawn question can't count. That every graded answer is counted, that the earlier ones are the
  record's, and the sums, are only tested.
- The reply is taken for the latest question, and a letter picks the choice at its position. That
  the screen shows each choice beside its letter is only tested.
- A verdict opens with the right grade, the confirmed answer, and the route that the resolver takes
  with no mistake, whatever the student chose. That the resolver agrees with Linux about each step
  is only tested.
- Every question's answers come from the latest survey. A verdict or the summary gives a mistake's
  lesson only if the path, read under that mistake, leads to exactly an answer that the student
  chose. A right answer is blamed on nothing. That the resolver reads each mistake as the table says
  is only tested.
- A mistake is "likely" only if it predicted at least two answers, one of them alone. One that alone
  predicted an answer is always among the findings. The rest of the weighing is only tested.
- No two of a question's choices have the same words, are the same answer or name the same inode,
  and the right answer is among them. That holds with `--short` too, where choices are lengthened
  until their words differ. That this ends is only tested.
- Shortening a question keeps its path, its files and its choices' answers, in their order. No
  choice is lengthened unless two would read the same, and without `--short` none is shortened.
  Which names are kept, and that the rest of a drill is the same either way, are only tested.
- Some mistake gets each question wrong, and wherever a mistake leads, a choice has the words for
  that. That different answers never have the same words is only tested.
- No drill asks about the same path from the same working folder twice, even after a new survey.
- With a record, each verdict comes after its answer's line was added and synced. Only confirmed
  answers are saved, once each, and a save never cuts the file below the end of its last whole line
  as that was found. An answer's JSON reads back as that answer. Finding that end, splitting a
  record into lines, and taking back a save that fails are only tested.
- A saved question is picked only if no new one is left in the drill's sample, or none that could
  show one of its mistakes and isn't put off. One is picked rather than none. That it's picked when
  a mistake needs it, and no more often, is only tested.
- `report` and the summary get their findings from the same function, over all the answers that
  they're handed, in order. Loading those, and `report`'s lines, commands and table, are only
  tested.
- The program changes files only by the four calls that add to a record, which the compiler checks,
  though Linux may update access times. Only `drill` opens a file for that, and only the one that
  `--record` names. It's opened, and each answer written, only after a check found it to be outside
  the tree. That the check finds every route and name is only tested, and not with a real mount.
- The program reaches files only by the calls that src/main.stet lists, and a plain open isn't one.
  The compiler checks this too. That none of them opens a pipe or waits for one is only tested.

The proofs stop at the values and text that are handed to the code that prints. They don't say that
any question is found, or that the program never panics. No rule rests on an assertion at run time.

Only tested, by the scripts in test/, in random trees on the real disk:
- routes.py compares all that `explain` prints with the kernel's own steps, and with a separate
  model of the mistakes.
- verdicts.py does the same for the listings, choices, verdicts and summaries of whole drills.
- changes.py edits, removes, replaces, remakes and adds names, and changes modes, owners and groups,
  while a question is open. A question has to be withdrawn if the name is one of its own, and
  otherwise graded. It changes owners and groups only when it's run as root. It also checks that
  names which keep changing cost a student two questions at most, while there are others to ask.
  This script and drills.py need a file system that keeps times of creation.
- access.py gives files and folders drawn modes, and puts pipes, sockets and devices in files'
  places. It opens every right answer of whole drills, and compares the survey's lines and counts.
  Devices, and a folder that an ACL shuts while a question is open, are tried only when it's run as
  root, and the latter needs a file system with ACLs.
- detours.py compares the links that `survey` names with the kernel's own steps.
- classes.py drills classes across trees, and compares whole reports with the students' summaries
  and the model of the mistakes.
- short.py compares whole drills and explanations, with `--short` and without, by a model of the
  short names. The two records have to be the same, byte for byte.

demo.py tries the demo's tree. records.py tries refused records, a killed drill, a limit on a file's
size, and a report's commands in bash. Those two, access.py and detours.py give up root's right to
ignore modes.

Also only tested:
- The choice of questions. On a tree with every sort of link, simulated students with one mistake
  are diagnosed in 10 questions, and those with two in 24.
- That a record keeps every answer whose verdict was seen, and can still be used, after a simulated
  kill, power cut or disk error at each step of a drill, and that only one of several drills gets
  it.
- That extra slashes or a leading `./`, in a path or a target, change no reading's answer.
- The survey and its report, and the quoting of odd names.

The check is a series of system calls and takes no lock, so it can miss a change that's made in the
instant between it and the verdict. It compares what it sees with the survey, so it also misses a
change that leaves those details as they were, such as a name that's added and removed again, or a
folder that's moved away and back. Before Linux 5.8, or on a file system that keeps no time of
creation, it misses a folder that's made again with the same inode number. Those can't alter the
answer. A file's kind is checked just before it's opened, so a pipe or a device that takes its place
in that instant is opened, without waiting, and then refused.

The check of a record can likewise miss a move into the tree in the instant before a write. If a
disk fails a save and then both tries to take it back, that answer stays in the record, and a report
in the instant between a failed save and its removal may count it. Where a new record was created
through a link, or in a folder that can't be listed, its name isn't synced against a power cut.
