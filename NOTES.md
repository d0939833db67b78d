# Notes

## Open questions about the spec
None.

## Rules that must always hold
1. I'm graded only on an answer that the real file system confirmed after I replied. If that's a
   file or a folder, I could really open it then.
2. If a question's files change while I think, it's withdrawn, and doesn't count for or against me.
3. I'm told that I have a misunderstanding only if it predicts exactly the answer that I gave.
4. No two choices are the same, in their words or as two names for one file, and a short choice fits
   only one place in its question.
5. Exactly one choice is right, and at least one wrong choice is where a known mistake leads.
6. The route that I'm shown is the one that Linux takes.
7. Nothing but the record is ever written, and the practice tree is never changed.
8. No question comes up twice in a drill, even if it was withdrawn.
9. I'm never told that the questions have run out just because the tree was changing.
10. No pipe or device in the tree can make a command hang.
11. `survey` names every link that leaves the tree and comes back, with the place that Linux
    reaches.
12. However a drill ends, my record holds every whole answer that it had before, and every one whose
    verdict I saw, once each and in order. It holds no withdrawn question.
13. `report` says of a student just what their own summary would.
14. `--short` changes only how places are written. The same seed and replies give me the same
    questions, grades, summary and record with it as without.

## Other rules
### Questions
- A question asks what opening a path gives, which is the kernel's reading. A shell's `cd` cancels
  `..` by itself unless it's given `-P`, so it's no way to check an answer. `realpath -e` is.
- A question has four choices, or more if its readings give more answers. An error is one answer,
  whichever name caused it. A place that won't open may be a wrong choice, or `explain`'s answer,
  but "Permission denied" is no choice.
- A path isn't asked about if any reading of it leaves the tree or needs a part that couldn't be
  read, or if two readings reach one file by different hard links. Passing through the folders
  directly above the top, and back in, doesn't count as leaving.
- Names are shown as bash would need them typed, and those that only look alike, such as a Latin o
  and a Cyrillic one, are different choices. Pipes, sockets and devices are called files.
- The end of input stops a drill as `q` does, with its summary. A stray reply is asked again.

### Changes during a drill
- A question's files are every name that it shows or that any reading of its path looks up, even one
  that wasn't there. Editing such a file is a change, though it can't alter the answer. A new,
  unrelated name beside one isn't. Nor is a change to a folder's ACL alone, unless it stops the path
  or the opening of the answer.
- A question that can't be confirmed before it's shown is passed over silently, until the next
  survey. One that can't be confirmed after the reply is withdrawn and replaced.
- A search for a question surveys the tree again after a withdrawal or its first sign of a change,
  and then whenever it has no question left to try. Its ten seconds count from the reply, or from
  the end of the drill's first survey. It may always start one survey, however late, for rule 9.
- The questions have run out only if a new survey finds that no name has come or gone, and that no
  file of a remaining question has changed. If the search has seen a change, that has to hold for
  three seconds. A tree that lies empty for longer is taken to have no questions.
- The questions on a name that two surveys running found changed come last only until the next
  survey. They still come before saved ones that there's no reason to repeat.
- If the tree is removed during a drill, or a link takes the place of its top or of a folder above
  that, the drill prints its summary and exits with 2.

### Findings, and what's asked next
- A mistake is "likely" once it has predicted at least two answers, one of them alone, and more than
  half of those that could show it. It's "since corrected" if the last two of those were right, and
  otherwise "possible".
- If several mistakes predict an answer, all are named as possible until one of them is singled out,
  and the answer then stops counting against the others. The next question tells them apart if the
  tree allows it, but a saved question isn't asked again just for that.
- A mistake on which the drill has no question, or only ones that keep changing, stays in the
  findings, and doesn't keep the others from being followed up.
- The turn on something else, after two questions on likely mistakes, may go to a saved question
  that's due a repeat.
- The choice of questions and the findings take the saved answers and then today's as one long
  drill. A saved answer keeps the meaning that it had when it was graded. `-n` and "You got" count
  today's alone.
- If no new question in this drill's sample could show a mistake, a saved one may: once in a drill,
  or as often as the drill follows that mistake up. A question is a working folder and a path, so
  those of a moved or copied tree are new.

### `survey`
- It counts the questions of one sample that Linux confirms for the user who runs it.
- Its "Couldn't read" lines come first, then those for files, and then those for links. Each of the
  last two groups is in byte order of its lines' first paths, before they're quoted.
- Each "No question ends at" line gives the reason. A pipe, socket or device is "not a regular file"
  whatever its mode, and isn't opened to find out. An unreadable folder has only its "Couldn't read"
  line.
- It names a link that leaves and comes back even if that passes through an unreadable folder, or
  ends at a place that won't open. A link that ends outside or in an error gets no line. Nor does
  one that's itself in a folder which couldn't be read, since it can't be found.

### `--short`
- The tree's own name counts among a place's last two, but none above it does. A place that would
  lose no name stays whole, as does one above the tree. The `…/` goes outside any quotes.
- It applies only to the choices, a verdict's answer, the places where steps arrive, fail or read a
  target from, and `explain`'s "From" line and answers.
- A name that isn't there doesn't make a choice keep more names, and nor does a folder above the
  tree. Any other place's whole path counts, and the top's one name has to fit it alone too.

### Records and `report`
- A record is refused, before anything is printed, created or altered, if it is or would be in the
  tree, isn't a regular file, isn't a record, can't be read and written, or is in use. So is one
  with a second hard link, if part of the tree can't be read. A link in the tree that only leads out
  to a record doesn't put it in the tree.
- A missing record is created even through a link, or if no question follows, but its folder isn't.
- If a save fails, the answer gets no verdict and doesn't count, and the drill prints its summary. A
  save also fails if the record has been removed, moved, replaced, cut, added to or linked into the
  tree during the drill. A drill that's killed between a save and its verdict keeps that answer.
- Half an answer at a record's end, which is a JSON object that ends too soon with no newline after
  it, is ignored, and the next save cuts it off. So are the zeros that a power cut can leave in the
  last line, and what follows them. Any other last line that isn't an answer is a bad line, as is a
  line of spaces. A save ends its line with LF, whatever the other lines have.
- `report` lists a record once, under the first of its names. It prints the table even if every file
  was skipped. Its commands are for bash, and end with `-- PATH` if PATH begins with a dash.
