# Notes

## Open questions about the spec
None.

## Rules that must always hold
1. I'm graded only on an answer that the real file system confirmed after I replied. If that's a
   file or a folder, I could really open it then.
2. If a question's files change while I think, it's withdrawn, and doesn't count for or against me.
3. I'm told that I have a misunderstanding only if it predicts exactly the answer that I gave.
4. No two choices are the same, in their words or as two names for one file, and a short choice fits
   only one place in its question.
5. Exactly one choice is right, and at least one wrong choice is where a known mistake leads.
6. The route that I'm shown is the one that Linux takes.
7. Nothing but the record is ever written, and the practice tree is never changed.
8. No question comes up twice in a drill, even if it was withdrawn.
9. I'm never told that the questions have run out just because the tree was changing.
10. No pipe or device in the tree can make a command hang.
11. `survey` names every link that leaves the tree and comes back, with the place that Linux
    reaches.
12. However a drill ends, my record holds every whole answer that it had before, and every one whose
    verdict I saw, once each and in order. It holds no withdrawn question.
13. `report` says of a student just what their own summary would.
14. `--short` changes only how places are written. The same seed and replies give me the same
    questions, grades, summary and record with it as without.

## Other rules
- The common mistakes are the seven in README.md's table, and no others.
- A question's files are every name that it shows or that any reading of its path looks up, even one
  that wasn't there. Editing such a file is a change, though it can't alter the answer. So is
  replacing a folder on the way, or changing its mode, owner or group. A new, unrelated name beside
  one isn't. Nor is a change to a folder's ACL alone, unless it stops the path or the opening of the
  answer, or one that's undone before the reply and leaves no trace.
- Names that only look alike, such as a Latin o and a Cyrillic one, are different choices, and both
  are shown as they are.
- If two mistakes predict the student's answer, both are named as possible, and the next question
  tells them apart if the tree allows it. A saved question isn't asked again just for that.
- A question asks what opening a path gives, which is the kernel's reading. A shell's `cd` cancels
  `..` by itself unless it's given `-P`, so it's no way to check an answer. `realpath -e` is.
- An error is one answer, whichever name caused it, since that's all that the kernel reports.
- A path isn't asked about if any reading of it leaves the tree or needs a part that couldn't be
  read, or if two readings reach one file by different hard links. `survey` lists the unread parts.
  Passing through the folders directly above the top, and back in, doesn't count as leaving.
- A question is asked, or counted by `survey`, only if its right answer is one of the three errors,
  or a regular file or a folder that Linux lets this user open for reading. A pipe, socket or device
  isn't opened to find out. Other places may be wrong choices, but "Permission denied" is no choice.
  `explain` says where a path leads, whether or not that can be opened.
- `survey` has a "No question ends at" line for each file that can't be a right answer. A pipe,
  socket or device is "not a regular file" whatever its mode. If a file won't open for some other
  reason, the line gives that. An unreadable folder has only its "Couldn't read" line.
- A link that leaves the tree and comes back, as through a /home that's itself a link, gets no
  questions. `survey` names it even if it passes through an unreadable folder, or ends at a place
  that won't open. A link that ends outside or in an error gets no line. Nor does one that's itself
  in a folder which couldn't be read, since it can't be found.
- In `survey`, the "Couldn't read" lines come first, then those for files, and then those for links.
  Each of the last two groups is in byte order of its lines' first paths, before they're quoted.
- A question has four choices, or more if its readings give more answers.
- A question that can't be confirmed before it's shown is passed over silently, until the next
  survey. One that can't be confirmed after the reply is withdrawn and replaced.
- A search for a question surveys the tree again after a withdrawal or its first sign of a change,
  and then whenever it has no question left to try. Its ten seconds count from the reply, or from
  the end of the drill's first survey. It may always start one survey, however late, for rule 9.
- The questions have run out only if a new survey finds that no name has come or gone, and that no
  file of a remaining question has changed. If the search has seen a change, that has to hold for
  three seconds. A tree that lies empty for longer is taken to have no questions.
- If two surveys running find that a name has changed, as a log's would, its questions come after
  all the others until the next survey, apart from saved ones that there's no reason to repeat.
- If the tree is removed during a drill, or a link takes the place of its top or of a folder above
  that, the drill prints its summary and exits with 2.
- Questions are built around a sample of each sort of link, so a very long drill can run out.
  `survey` counts those of one sample that Linux confirms for the user who runs it.
- `q` or the end of input stops a drill and prints its summary. Any other stray reply is asked
  again.
- A mistake is "likely" once it has predicted at least two answers, one of them alone, and more than
  half of those that could show it. It's "since corrected" if the last two of those were right, and
  otherwise "possible". An answer that several mistakes predict stops counting against the others
  once one of them has been singled out.
- A mistake on which the drill has no question stays in the findings, and doesn't keep the others
  from being followed up. Nor does one whose questions come last because they keep changing.
- After two questions running that could each show one of the likely mistakes, the drill takes a
  turn on a question that none of them gets wrong, if it has a new one. A saved one that's due a
  repeat may take that turn. Settling a possible mistake comes first, and a question whose files
  keep changing still comes last.
- Names are shown as bash would need them typed. Pipes, sockets and devices are called files.
- With `--short`, which only `drill` and `explain` take, a place in the tree is `…/` and its last
  two names. The tree's own name counts, but none above it does. A place that would lose no name
  stays whole, as does one above the tree. The `…/` goes outside any quotes.
- `--short` applies to the choices, a verdict's answer, the places that steps speak of, even missing
  ones, and `explain`'s "From" line and answers. It doesn't apply to a question's listing, working
  folder or path, links' targets, a route's left column, withdrawals or standard error.
- A short choice keeps more names if another place in its listing or among its choices ends with
  them. A name that isn't there is no such place, and nor is a folder above the tree. The other
  place's whole path counts, and the top's one name has to fit it alone too.
- With `--record`, each graded answer is saved before its verdict. If that fails, the answer gets no
  verdict and doesn't count, and the drill prints its summary and exits with 2. It also fails if the
  record has been removed, moved, replaced, cut, added to or linked into the tree during the drill.
- A drill that's killed between saving an answer and showing its verdict keeps that answer. Half an
  answer at a record's end is ignored, and the next save cuts it off. So are the zeros that a power
  cut can leave in the last line, and what follows them.
- Half an answer is a JSON object that ends too soon, with no newline after it. Any other last line
  that isn't an answer is a bad line, even with no newline, and so is a line of spaces. A save ends
  its line with LF, whatever the other lines have.
- A record is refused, before anything is printed, created or altered, if it is or would be in the
  tree, isn't a regular file, isn't a record, can't be read and written, or is in use by another
  drill. A missing one is created, even through a link or if no question follows, but not its
  folder.
- A record isn't in the tree if a link there only leads out to it, so `T/out/ana` is accepted if
  `out` leads outside T.
- A record with a second hard link is refused if part of the tree can't be read, since that link
  might be in the unread part.
- The choice of questions and the findings take the saved answers and then today's as one long
  drill, across trees. A saved answer keeps the meaning that it had when it was graded. `-n` and
  "You got" count today's alone.
- A saved question is asked again only to test a mistake that no new one can, or if no new one is
  left. A question is a working folder and a path, so those of a moved or copied tree are new. Only
  this drill's sample is searched for new ones.
- Whether a mistake is left untested is about today's drill. If no new question could show it, a
  saved one may: once in a drill, or as often as the drill follows that mistake up.
- `report` lists a record once, under the first of its names. It prints the table even if every file
  was skipped. Its commands are for bash, and end with `-- PATH` if PATH begins with a dash.
