# pathdrill

Surveys an instructor's practice tree on Linux, and asks multiple-choice questions about where its
paths lead. The wrong choices include the places that common mistakes lead to, so an answer shows
which mistake a student is making. The drill then shows the true route, and picks the next question
to confirm the mistake, tell it from another, or look for a new one.

    stet build -o tmp/pathdrill
    demo/make-tree.sh tmp/practice        # or use any folder that has some symbolic links
    tmp/pathdrill survey tmp/practice     # which mistakes it can reveal, and what to add
    tmp/pathdrill drill tmp/practice      # ten questions. -n sets how many, and --seed repeats them
    tmp/pathdrill explain tmp/practice current/../notes --from srv
    tmp/pathdrill drill tmp/practice --record tmp/ana  # go on from Ana's answers, and add to them
    tmp/pathdrill report tmp/ana tmp/ben               # what each student gets wrong

`explain` shows one path, for going over it in class. For a projector, it and `drill` take
`--short`, which writes a place in the tree as `…/` and its last two names:

    From …/practice/srv:
      current     is a link to releases/v2, read from …/practice/srv
        releases  enters …/srv/releases
        v2        enters …/releases/v2
      ..          climbs to …/srv/releases
      notes       is the file …/releases/notes
    That leads to the file …/releases/notes
    By canceling .. against the name before it:
      the file …/srv/notes

A choice keeps as many more names as it needs so that no other place in its listing or among its
choices ends with them, and is written whole if the names up to the tree's own aren't enough. The
verdict's answer has its choice's words. Each of `explain`'s answers is told from the others in the
same way. Steps and the "From" line keep to two names, so two different places can read the same
there. Below, T stands for the tree's whole path.

A question's right answer is an error, or a regular file or a folder that you may open for reading.
So run `survey` as a student would. It names the files that no question can end at, and the links
that get no questions because they leave the tree and come back, as they do through a linked /home:

    No question ends at T/etc/app.conf: permission denied.
    T/home/ana/stable leaves the tree and comes back to T/srv/releases/v1. Link straight there to get questions on it.

Questions are built around a sample of each sort of link. So a few links to readable files can be
missed among very many of the same sort to private ones, and `survey` may then ask for a link that's
already there.

Absurdly deep trees are slow. A survey takes about 4 seconds at 300 nested folders, and thousands of
them, or dozens of chained links with very long targets, can take minutes.

If changes spoil the search for a question, the drill surveys the tree again and keeps trying. After
ten seconds of one search it starts no further survey. If it still has no question, it prints its
summary, if any question was shown, says that the tree keeps changing, and exits with 2.

The exit code is 0 whatever the score, 1 if no question could be set or the path can't be explained,
and 2 for a wrong command line, a tree that can't be read or keeps changing, a record that's
refused, skipped or can't be saved, or input or output that fails.

## Records and reports
A record is one student's file, which is created if it's missing. Each answer is saved before its
verdict appears, and the next drill goes on from those answers, in any tree. It asks a saved
question again only to test a mistake that no new one can, or if no new one is left. One drill at a
time can use a record, and it can't be in the practice tree by any name. It's text: a heading, and a
line of JSON for each answer. Nothing stops a student from editing their own. CR LF line ends, empty
lines after the heading and a missing last newline do no harm. Any other bad line gets the record
refused, and the message has the number of the first, counting the heading as line 1.

`report` needs no tree, and works while drills are running. It gives each student's findings, with a
command for going over the latest answer behind a likely one, and then counts students by mistake:

    ana: 4 of 10 right.
      Likely (6 of 6): canceling .. against the name before it
        pathdrill explain T current/../notes --from T/srv

    Mistake                                               Tested  Likely  Possible  Since corrected
    canceling .. against the name before it                    1       1         0                0
    …

With 280,000 saved answers, a report takes half a second, and each question a third of one. A record
that has a second hard link costs a new survey for each answer, in case that link is in the tree.

## The mistakes
| A student who | Expects |
|-|-|
| cancels `..` against the name before it | `link/../x` to be `x` |
| reads a link's target from the working folder | `a/link`, a link to `x`, to be `x` and not `a/x` |
| counts the link itself as a folder | `a/link`, a link to `../x`, to be `a/x` and not `x` |
| reads an absolute target as a relative one | `a/link`, a link to `/x`, to be `a/x` |
| stops at a link that ends the path | to open the link itself |
| follows only the first link of a chain | to open the second link itself |
| lets `..` or a final slash follow a file | `file/` and `file/..` to work |

## What's proved, and what's only tested
Three limits apply to all the proofs:
- They're about which answers and routes are picked. Putting those into words and printing them is
  only tested: that a choice or a verdict names the right place, whole or short, that a route's
  steps are shown in order, and that each choice is beside its letter.
- The program works out each *reading* of a path: the true one, and one for each mistake. That the
  true one takes Linux's steps, and that the others follow the table above, is only tested.
- They don't say that any question is found, or that the program always finishes and never crashes.

No rule below rests on an assertion at run time.

### Proved of questions
- No two choices have the same words, are the same answer or are two names for one file. The right
  answer is among them. Both hold with `--short` too.
- Some mistake gets each question wrong, and wherever a mistake leads, a choice has the words for
  that. That different answers never have the same words, when written whole, is only tested.
- No other place in a question's listing or among its choices ends with the names that a short
  choice keeps. Nor does another answer's place end with those of one of `explain`'s answers.
  Finding a place's last names, and that the listing shows just those places, are only tested.
- Shortening a question keeps its path, its files and its choices' answers, in their order. If no
  choice would fit two places or read like another, none is lengthened. That one which is keeps the
  fewest names that will do, and that the rest of a drill is the same either way, are only tested.
- No drill asks about the same path from the same working folder twice, even after a new survey.
- A saved question is picked only if the drill's sample has no new one left, or no new one for one
  of the mistakes that it tests. Those that were passed over since the last survey don't count, and
  for the latter, nor do questions whose files keep changing. A saved question is picked rather
  than none. That it's picked when a mistake needs it, and no more often, is only tested.
- If no mistake is "possible", and the last two questions could each show a likely one, the next
  shows none of the likely ones, so long as the sample has such a new question left, whose files
  don't keep changing.
- A question is used up only by being shown. After a new survey, every other one in the sample can
  be asked.
- Apart from its first, a search starts no survey once it has taken ten seconds.
- A search finds that the questions have run out only after a new survey in which no folder's names
  or time had changed, and with none of that sample left to try. Reading and comparing those,
  waiting for a tree to settle, using a survey that found changes, and the messages are only tested.

### Proved of the check on disk
- A verdict is given only after a check that began after the student's reply. In it, Linux gave the
  expected answer, and each of the question's files was as in the survey that the question came
  from. Spelling the paths for Linux, and recognizing "too many links", are only tested.
- A question's files include its working folder, every place on the way in any reading, and the
  folders above those. Finding the folder above a place is only tested.
- The check compares whether each exists, its kind, inode, device, mode, owner and group, and its
  time of last change, or for a folder its time of creation. Reading a link's target and a time of
  creation is only tested.
- If the right answer is a place, it was found to open before the question was asked or counted by
  `survey`, and again between the reply and the verdict. That means that it opened as a regular
  file, or that it's a folder which Linux says this user may read.
- `survey` counts a question only after Linux has given its answer.
- `explain` shows an answer only after Linux has given it, and each place on its route was as
  surveyed. The mistakes' answers, and the folder that `--from` names, come from the survey alone.

### Proved of grades and findings
- A reply is taken for the latest question, and a letter picks the choice at its position.
- A verdict opens with the right grade, the confirmed answer and the true reading's route, whatever
  the student chose.
- Of today's answers, the summary gets only confirmed ones, and no more than were graded, so a
  withdrawn question can't count. That every graded answer counts, and the sums, are only tested.
- A verdict or the summary names a mistake only if its reading of a path leads to exactly the answer
  that the student chose. A right answer is blamed on nothing. For an earlier drill's answers, the
  readings are taken from the record, and aren't worked out again.
- A mistake is "likely" only if it predicted at least two answers, one of which no other mistake
  predicted. A mistake that was the only one to predict some answer is always among the findings.
  The rest of the weighing is only tested.
- `report` and the summary work out the same findings from the same answers. Loading the answers,
  and `report`'s commands and table, are only tested.

### Proved of files and records
- The program changes files only by the four calls that add to a record, though Linux may update
  access times. Only `drill` opens a file for that, and only the one that `--record` names.
- A record is opened, and each answer written, only after a check found it to be outside the tree.
  That the check finds every way into the tree is only tested, and not with a real mount.
- Once the code that asks the questions has a record, each verdict comes after a write for that
  answer was synced to disk. Only confirmed answers are saved, once each. That it's handed the
  record, and that the line it writes holds the answer, are only tested.
- A save never cuts the file below where its whole answers were found to end, and an answer's JSON
  reads back as that answer. Finding that end, splitting a record into lines, and taking back a save
  that fails are only tested.
- The program reaches files only by the calls that src/main.stet lists, and a plain open isn't one.
  That none of them opens a pipe or waits for one is only tested.
- The search for files that no question can end at returns just those that wouldn't open, each with
  the reason. The search for links that leave the tree returns just those that Linux brings back,
  each with the place that it gave. Finding whether a link leaves, and that `survey` runs both
  searches on the whole tree and prints what they find, are only tested.

### Only tested
The scripts in test/ use the real disk, and mostly random trees:
- routes.py compares all that `explain` prints with the kernel's own steps, and with a separate
  model of the mistakes.
- verdicts.py does the same for the listings, choices, verdicts and summaries of whole drills.
- changes.py edits, removes, replaces, remakes and adds names, and changes modes, owners and groups,
  while a question is open. A question has to be withdrawn if the name is one of its own, and
  otherwise graded. It changes owners and groups only when it's run as root. It also checks that
  names which keep changing cost a student two questions at most, while there are others to ask.
  This script and drills.py need a file system that keeps times of creation.
- access.py gives files and folders drawn modes, and puts pipes, sockets and devices in files'
  places. It opens every right answer of whole drills, and compares the survey's lines and counts.
  Devices, and a folder that an ACL shuts while a question is open, are tried only when it's run as
  root, and the latter needs a file system with ACLs.
- detours.py compares the links that `survey` names with the kernel's own steps.
- classes.py drills classes across trees, and compares whole reports with the students' summaries
  and the model of the mistakes.
- storms.py touches, shuts, moves and restores fixed trees for two seconds. A small one then has to
  give all its usual questions. In a large one it also times the next question, and giving up.
- short.py compares whole drills and explanations, with `--short` and without, by a model of the
  short names. The two records have to be the same, byte for byte.

demo.py tries the demo's tree. records.py tries refused records, a killed drill, a limit on a file's
size, and a report's commands in bash. Those two, access.py and detours.py give up root's right to
ignore modes. follow_up.py drills students who come back with a record.

Also only tested:
- The choice of questions. On a tree with every sort of link, simulated students with one mistake
  are diagnosed in 10 questions, those with two in 24, and those with three in five drills. One who
  stops at a link can't also show that they follow only one. A mistake that a tree can't test
  doesn't hold up the others.
- That a record keeps every answer whose verdict was seen, and can still be used, after a simulated
  kill, power cut or disk error at each step of a drill, and that only one of several drills gets
  it.
- That an edited record keeps its whole answers, wherever it's cut or a save is torn.
- That extra slashes or a leading `./`, in a path or a target, change no reading's answer.
- The survey and its report, and the quoting of odd names.

### What the check on disk can miss
The check is a series of system calls and takes no lock, so it can miss a change that's made in the
instant between it and the verdict. It compares what it sees with the survey, so it also misses a
change that leaves those details as they were, such as a name that's added and removed again, or a
folder that's moved away and back. Before Linux 5.8, or on a file system that keeps no time of
creation, it misses a folder that's made again with the same inode number. Those can't alter the
answer. A file's kind is checked just before it's opened, so a pipe or a device that takes its place
in that instant is opened, without waiting, and then refused.

The check of a record can likewise miss a move into the tree in the instant before a write. If a
disk fails a save and then both tries to take it back, that answer may stay in the record, and the
drill says so. A report in the instant between a failed save and its removal may count it. Where a
new record was created through a link, or in a folder that can't be listed, its name isn't synced
against a power cut. A power cut during a record's very first save can leave zeros in place of its
heading. That file has no graded answer, but it's refused until it's removed or emptied.
