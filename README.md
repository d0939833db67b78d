# pathdrill

Students can often recite what a symbolic link is, and still misread where a path leads. pathdrill
surveys an instructor's practice tree on Linux, and asks multiple-choice questions about its paths.
The wrong choices include the places that common mistakes lead to, so an answer shows which mistake
a student is making. The drill then shows the true route, and picks the next question to confirm the
mistake, tell it from another, or look for a new one.

## Running a drill
Build the program in this folder, and make the demo's practice tree. Any folder that has some
symbolic links will do in its place.

    stet build -o tmp/pathdrill
    export PATH="$PWD/tmp:$PATH"
    demo/make-tree.sh /tmp/practice

`pathdrill drill /tmp/practice` now asks ten questions, and you answer each by typing a letter, or
`q` to stop. `-n` sets how many it asks, and `--seed` makes a drill repeatable. Here a student gives
the wrong answer `b` to a drill of one question:

    $ echo b | pathdrill drill /tmp/practice -n 1 --seed 2
    Each question shows the part of the tree that it needs, and -> marks a symbolic link.
    If a path asks for a name that isn't shown, that name doesn't exist.

    Question 1 of 1

      /tmp/practice/
        srv/
          current -> releases/v2
          logs/
          notes
          releases/
            notes
            v2/

    Your working folder is /tmp/practice/srv/logs
    What do you get if you open  ../current/../notes

      a) the folder /tmp/practice/srv/logs
      b) the file /tmp/practice/srv/notes
      c) an error: No such file or directory
      d) the file /tmp/practice/srv/releases/notes

    Your answer (a-d, or q to stop):
    No. Linux gives the file /tmp/practice/srv/releases/notes

      ..          climbs to /tmp/practice/srv
      current     is a link to releases/v2, read from /tmp/practice/srv
        releases  enters /tmp/practice/srv/releases
        v2        enters /tmp/practice/srv/releases/v2
      ..          climbs to /tmp/practice/srv/releases
      notes       is the file /tmp/practice/srv/releases/notes

    Your answer is exactly where this mistake leads:
      * canceling .. against the name before it
        Linux first goes where that name leads, and .. climbs from there.

    You got 0 of 1 right.

    Possible (it predicted 1 of the 1 answer that could show it):
      * canceling .. against the name before it
        Linux first goes where that name leads, and .. climbs from there.

## Keeping records, and reporting on a class
With `--record`, a drill saves each answer in one student's file before its verdict appears. It
creates the file if it's missing, and the next drill goes on from those answers, in any tree.
`report` reads any number of records. It needs no tree, and works while drills are running. It gives
each student's findings, with a command for going over the latest answer behind a likely one, and
then counts the students by mistake:

    $ printf '%s\n' b d a d | pathdrill drill /tmp/practice --seed 2 --record tmp/ana >/dev/null
    $ pathdrill report tmp/ana
    tmp/ana: 1 of 4 right.
      Likely (3 of 3): canceling .. against the name before it
        pathdrill explain /tmp/practice ../app/../logs --from /tmp/practice/home/ana/work

    Mistake                                               Tested  Likely  Possible  Since corrected
    canceling .. against the name before it                    1       1         0                0
    reading a link's target from the working folder            1       0         0                0
    counting the link itself as a folder to climb out of       1       0         0                0
    reading an absolute target as a relative one               1       0         0                0
    stopping at a link that ends the path                      1       0         0                0
    following only the first link of a chain                   0       0         0                0
    letting .. or a final slash follow a file                  0       0         0                0

One drill at a time can use a record, and it can't be in the practice tree by any name. It's text,
with a heading and then a line of JSON for each answer. CR LF line ends, empty lines after the
heading and a missing last newline do no harm. Any other bad line gets the record refused, and the
message has the number of the first, counting the heading as line 1.

## Going over a path in class
`explain` shows one path's true route, and where each mistake would lead. For a projector, it and
`drill` take `--short`, which writes a place in the tree as `…/` and its last two names:

    $ pathdrill explain /tmp/practice current/../notes --from srv --short
    From …/practice/srv:
      current     is a link to releases/v2, read from …/practice/srv
        releases  enters …/srv/releases
        v2        enters …/releases/v2
      ..          climbs to …/srv/releases
      notes       is the file …/releases/notes
    That leads to the file …/releases/notes
    By canceling .. against the name before it:
      the file …/srv/notes

A choice keeps as many more names as it needs so that no other place in its listing or among its
choices ends with them, and is written whole if the names up to the tree's own aren't enough. The
verdict's answer has its choice's words. Each of `explain`'s answers is told from the others in the
same way. Steps and the "From" line keep to two names, so two different places can read the same
there.

## Checking your own tree
`survey` counts the questions that could reveal each mistake, and says what to add if there are
none:

    $ pathdrill survey /tmp/practice
    /tmp/practice holds 11 folders, 7 files and 11 links.

    Mistake                                               Questions  That single it out
    canceling .. against the name before it                     735                 324
    reading a link's target from the working folder             219                 150
    counting the link itself as a folder to climb out of        100                  75
    reading an absolute target as a relative one                133                  49
    stopping at a link that ends the path                        76                  76
    following only the first link of a chain                     10                  10
    letting .. or a final slash follow a file                   551                 182

A question's right answer is an error, or a regular file or a folder that you may open for reading.
So run `survey` as a student would. It names the parts that it couldn't read, the files that no
question can end at, and the links that get no questions because they leave the tree and come back,
as they do through a linked /home.

## The mistakes
The drill knows these seven mistakes:

| A student who | Expects |
|-|-|
| cancels `..` against the name before it | `link/../x` to be `x` |
| reads a link's target from the working folder | `a/link`, a link to `x`, to be `x` and not `a/x` |
| counts the link itself as a folder | `a/link`, a link to `../x`, to be `a/x` and not `x` |
| reads an absolute target as a relative one | `a/link`, a link to `/x`, to be `a/x` |
| stops at a link that ends the path | to open the link itself |
| follows only the first link of a chain | to open the second link itself |
| lets `..` or a final slash follow a file | `file/` and `file/..` to work |

## Limits
- If the same names change twice running during a drill, their questions may come last for the rest
  of it. So after repeated changes to every link, it's best to start the drill again.
- A mistake that the tree can't single out stays "Possible", however often the student makes it.
  Such a mistake has a 0 in `survey`'s last column.
- Another program's lease on a file can make `survey` wait, which has taken as long as 45 seconds.
- If changes spoil the search for a question, the drill surveys the tree again and keeps trying.
  After ten seconds of one search it starts no further survey. If it still has no question, it
  prints its summary, if any question was shown, and says that the tree keeps changing.
- Questions are built around a sample of each sort of link, so a very long drill can run out. A few
  links to readable files can be missed among very many of the same sort to private ones, and
  `survey` may then ask for a link that's already there.
- Absurdly deep trees are slow. A survey takes about 4 seconds at 300 nested folders, and thousands
  of them, or dozens of chained links with very long targets, can take minutes.
- With 280,000 saved answers, a report takes half a second, and each question a third of one. A
  record that has a second hard link costs a new survey for each answer, in case that's in the tree.
- Nothing stops a student from editing their own record.

### What the checks on disk can miss
The check before a verdict is a series of system calls and takes no lock, so it can miss a change
that's made in the instant after it. It compares what it sees with the survey, so it also misses a
change that leaves those details as they were, such as a name that's added and removed again, or a
folder that's moved away and back. Before Linux 5.8, or on a file system that keeps no time of
creation, it misses a folder that's made again with the same inode number. Those can't alter the
answer. A file's kind is checked just before it's opened, so a pipe or a device that takes its place
in that instant is opened, without waiting, and then refused.

The check of a record can likewise miss a move into the tree in the instant before a write. If a
disk fails a save and then both tries to take it back, that answer may stay in the record, and the
drill says so. A report in the instant between a failed save and its removal may count it. Where a
new record was created through a link, or in a folder that can't be listed, its name isn't synced
against a power cut. A power cut during a record's very first save can leave zeros in place of its
heading. That file has no graded answer, but it's refused until it's removed or emptied.

## Exit codes
The exit code is 0 whatever the score. It's 1 if no question could be set or the path can't be
explained. It's 2 for a wrong command line, a tree that can't be read or keeps changing, a record
that's refused, skipped or can't be saved, or input or output that fails.

## What's proved, and what's only tested
The brief in SPEC.md makes three promises, and this much of each is proved:
1. **Answers are confirmed.** A verdict is given only after a check that began after the student's
   reply. In it, Linux gave the expected answer, and each of the question's files was as in its
   survey. So a question isn't graded if the check finds a change, though it can miss some, as
   described above.
2. **A mistake is named only if it predicts the exact answer.** A verdict or the summary names one
   only if its reading of a path leads to just the answer that the student chose. For an earlier
   drill's answers, the readings are taken from the record.
3. **No two choices are the same.** No two have the same words, are the same answer or are two names
   for one file, with `--short` or without.

A *reading* is where the program takes a path to lead, either truly or under one mistake. That the
true one takes Linux's steps, and that the others follow the table of mistakes, is only tested. So
is putting answers and routes into words and printing them. No proof says that any question is
found, or that the program always finishes and never crashes.

### Also proved of questions
- The right answer is among the choices, and some mistake gets each question wrong. Wherever a
  mistake leads, a choice has the words for that. That different answers never have the same words,
  when written whole, is only tested.
- No other place in a question's listing or choices ends with the names that a short choice keeps,
  and likewise among `explain`'s answers. Finding a place's last names is only tested.
- Shortening a question keeps its path, its files and its choices' answers, in their order. If no
  choice would fit two places or read like another, none is lengthened. That one which is keeps the
  fewest names that will do, and that the rest of a drill is the same either way, are only tested.
- No drill asks about the same path from the same working folder twice, even after a new survey. A
  question is used up only by being shown, and after a new survey any other in its sample can come.
- A saved question is picked only if the drill's sample has no new one left, or none for one of the
  mistakes that it tests. Those that were passed over since the last survey don't count, and for the
  latter, nor do those whose files keep changing. A saved question is picked rather than none.
- If no mistake is "possible", and the last two questions could each show a likely one, the next
  shows none of the likely ones, so long as such a new one is left whose files don't keep changing.
- Apart from its first, a search starts no survey once it has taken ten seconds. It finds that the
  questions have run out only after a new survey in which no folder's names or time had changed, and
  with none of that sample left. Comparing those, and waiting for a tree to settle, are only tested.

### Also proved of the check on disk
- A question's files include its working folder, every place on the way in any reading, and the
  folders above those. Finding the folder above a place is only tested.
- The check compares whether each exists, its kind, inode, device, mode, owner and group, and its
  time of last change, or for a folder its time of creation. Spelling the paths for Linux, reading a
  link's target or a time of creation, and recognizing "too many links" are only tested.
- If the right answer is a place, it was found to be a regular file that opens, or a folder that
  this user may read. That's done before the question is asked or counted by `survey`, and again
  between the reply and the verdict.
- `survey` counts a question, and `explain` shows a true answer, only after Linux has given that
  answer. Each place on `explain`'s route was as surveyed. Its mistakes' answers, and the folder
  that `--from` names, come from the survey alone.
- The search for files that no question can end at returns just those that wouldn't open. The search
  for links that leave the tree returns just those that Linux brings back. Finding whether a link
  leaves, and that `survey` runs both on the whole tree and prints what they find, are only tested.

### Also proved of grades and findings
- A reply is taken for the latest question, and a letter picks the choice at its position. A verdict
  opens with the right grade, the confirmed answer and the true reading's route.
- Of today's answers, the summary gets only confirmed ones, and no more than were graded, so a
  withdrawn question can't count. That every graded answer counts, and the sums, are only tested.
- A right answer is blamed on nothing. A mistake is "likely" only if it predicted at least two
  answers, one of them alone. One that alone predicted some answer is always among the findings. The
  rest of the weighing is only tested.
- `report` and the summary work out the same findings from the same answers. Loading the answers,
  and `report`'s commands and table, are only tested.

### Also proved of files and records
- The program changes files only by the four calls that add to a record, though Linux may update
  access times. Only `drill` opens a file for that, and only the one that `--record` names.
- A record is opened, and each answer written, only after a check found it to be outside the tree.
  That the check finds every way into the tree is only tested, and not with a real mount.
- Once the code that asks the questions has a record, each verdict comes after a write for that
  answer was synced to disk. Only confirmed answers are saved, once each. That it's handed the
  record, and that the line it writes holds the answer, are only tested.
- A save never cuts the file below where its whole answers were found to end, and an answer's JSON
  reads back as that answer. Finding that end, splitting a record into lines, and taking back a save
  that fails are only tested.
- The program reaches files only by the calls that src/main.stet lists, and a plain open isn't one.
  That none of them opens a pipe or waits for one is only tested.

### Only tested
`stet prove --thorough` checks the proofs, and `stet test --thorough --scripts` runs the tests.
Those in src/commands/ run the whole program on a simulated machine. They check that a record keeps
every answer whose verdict was seen after a kill, a power cut or a disk error at each step.

The choice of questions is otherwise only tested. On a tree with every sort of link, simulated
students with one mistake are diagnosed in 10 questions, those with two in 24, and those with three
in five drills. One who stops at a link can't also show that they follow only one.

The scripts in test/ use the real disk, and mostly random trees. Each says at its top what it
checks. They compare routes, verdicts, reports and short names with the kernel's own steps and with
separate models, change trees during drills, and run this page's examples. Some need a file system
that keeps times of creation. Changes of owner, devices and ACLs are tried only when run as root.
