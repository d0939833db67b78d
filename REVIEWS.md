# Reviews

## 2027-01-08, at c237e52
**No bug found.** I read all the code, and tried these on the built program:
- 39 odd names, such as `--short`, `…`, a newline and bytes that aren't UTF-8, each as the tree, a
  folder and a link. Each went through a short drill, a record, a report and its command in bash.
- `--short` at the top, above it, in a tree just below the root, and with choices that clash.
- Loops, chains of 39 to 41 links, a name that's too long, and folders that can't be entered or
  listed.
- 20 disturbances while a question was open: a tree that's remade, emptied, shut or swapped for a
  link, a link that's repointed, a record that's replaced, cut or linked into the tree, and signals.
- Records that are cut short, doubled, pipes or reached through links, two drills on one record, 200
  reports begun during a drill, closed input or output, and a drill piped into a drill.
- 840 drills by students with one mistake, in 120 random trees, and 600 with random replies in the
  demo tree, for the findings and the choice of the next question.
- A tree of 160,000 names, which took 9 seconds to survey, and a drill until its questions ran out.

### For the owner to decide
Each of these follows the ticket or a gap that README.md or NOTES.md describes, but could hurt a
user. The likeliest come first.

1. **A short choice can fit two places in the listing, so a wrong idea can be graded right.** It's
   lengthened only if both places happen to be offered.

       mkdir -p t/srv/app/logs t/home/app/logs
       ln -s ../../../srv/app/logs t/home/app/logs/live
       pathdrill drill t --short --seed 1 -n 1

   This lists both `logs` folders, and offers `b) the folder …/app/logs`. A student who means
   `home/app/logs` is told "Right", and the route calls both folders `…/app/logs`. Without
   `--short`, b says `srv/app/logs`. Should a choice also be told apart from the listing's places?
2. **`explain --short` can give a mistake the true answer's words,** as NOTES.md's second question
   says. With files `srv/app/run` and `home/app/run`, and `home/cur -> ../srv/app`, the path
   `home/cur/../app/run` "leads to the file …/app/run", and canceling `..` gives "the file
   …/app/run" too. A class would conclude that the mistake does no harm.
3. **A record is easily harmed by hand.** If just its last newline is removed, its last answer is
   dropped without a warning, and the next save erases it. A blank line at its end, or CR LF line
   ends, get the whole record refused, with no line number. If it's overwritten in place during a
   drill, at the same size, the drill goes on saving, even into a file that `report` then refuses.
4. **A record is believed as it stands.** Copying each line's `truth` over the student's `answer`
   turned "0 of 2 right" into "2 of 2 right". That matters if reports count toward a grade.
5. **`survey` can ask for what's already there.** With 200 links to 200 files, of which one could be
   read, it found no question on stopping at a link, and said to add "a link to anything inside the
   tree".

Other gaps that they name did no harm. A folder that was moved away and back left the grade right. A
survey took 2 seconds at 600 nested folders, and 9 for a chain of 39 links with 4,000-byte targets.
I didn't try a real mount, a power cut, or a file system without times of creation.
