# Reviews

## 2027-01-08, at c237e52
**No bug found.** I read all the code, and tried these on the built program:
- 39 odd names, such as `--short`, `…`, a newline and bytes that aren't UTF-8, each as the tree, a
  folder and a link. Each went through a short drill, a record, a report and its command in bash.
- `--short` at the top, above it, in a tree just below the root, and with choices that clash.
- Loops, chains of 39 to 41 links, a name that's too long, and folders that can't be entered or
  listed.
- 20 disturbances while a question was open: a tree that's remade, emptied, shut or swapped for a
  link, a link that's repointed, a record that's replaced, cut or linked into the tree, and signals.
- Records that are cut short, doubled, pipes or reached through links, two drills on one record, 200
  reports begun during a drill, closed input or output, and a drill piped into a drill.
- 840 drills by students with one mistake, in 120 random trees, and 600 with random replies in the
  demo tree, for the findings and the choice of the next question.
- A tree of 160,000 names, which took 9 seconds to survey, and a drill until its questions ran out.

### For the owner to decide
Each of these follows the ticket or a gap that README.md or NOTES.md describes, but could hurt a
user. The likeliest come first.

1. **A short choice can fit two places in the listing, so a wrong idea can be graded right.** It's
   lengthened only if both places happen to be offered.

       mkdir -p t/srv/app/logs t/home/app/logs
       ln -s ../../../srv/app/logs t/home/app/logs/live
       pathdrill drill t --short --seed 1 -n 1

   This lists both `logs` folders, and offers `b) the folder …/app/logs`. A student who means
   `home/app/logs` is told "Right", and the route calls both folders `…/app/logs`. Without
   `--short`, b says `srv/app/logs`. Should a choice also be told apart from the listing's places?
2. **`explain --short` can give a mistake the true answer's words,** as NOTES.md's second question
   says. With files `srv/app/run` and `home/app/run`, and `home/cur -> ../srv/app`, the path
   `home/cur/../app/run` "leads to the file …/app/run", and canceling `..` gives "the file
   …/app/run" too. A class would conclude that the mistake does no harm.
3. **A record is easily harmed by hand.** If just its last newline is removed, its last answer is
   dropped without a warning, and the next save erases it. A blank line at its end, or CR LF line
   ends, get the whole record refused, with no line number. If it's overwritten in place during a
   drill, at the same size, the drill goes on saving, even into a file that `report` then refuses.
4. **A record is believed as it stands.** Copying each line's `truth` over the student's `answer`
   turned "0 of 2 right" into "2 of 2 right". That matters if reports count toward a grade.
5. **`survey` can ask for what's already there.** With 200 links to 200 files, of which one could be
   read, it found no question on stopping at a link, and said to add "a link to anything inside the
   tree".

Other gaps that they name did no harm. A folder that was moved away and back left the grade right. A
survey took 2 seconds at 600 nested folders, and 9 for a chain of 39 links with 4,000-byte targets.
I didn't try a real mount, a power cut, or a file system without times of creation.

## 2027-01-09, at 6e60cc6
**Two bugs found.** I read all the code, and looked where the last review didn't:
- Students who come back for up to 10 drills on one record, who change trees, learn or relapse, who
  have two or three mistakes, or who have one and slip once (420 drills, with no false "Likely").
- Trees that keep changing after a reply, and one that's restored at 30 moments around a reply.
- A tree with 720 links of mixed sorts, whose files were readable and then private, and a tmpfs.
- 150 trees whose names mix quotes, control characters and bad bytes, through a record, a report and
  its command in bash.
- Trees and records named through `link/..`, `/./` and /proc, and odd paths for `explain`.
- A terminal, input that doesn't block, a limit of 20 open files, and a report on 3,000 records.

### Bugs
1. **In a new tree, the drill can stop asking about a student's likely mistake.** Ana always cancels
   `..`, and slips once on an absolute target. Her next tree has no absolute links.

       demo/make-tree.sh one; demo/make-tree.sh two
       rm two/home/ana/stable two/srv/releases/v2/config
       echo bdadbdcabd | fold -w1 | pathdrill drill one --seed 2 --record ana
       echo baddcdcdcd | fold -w1 | pathdrill drill two --seed 1 --record ana

   The first drill ends with canceling as "Likely", and the slip as "Possible". `survey two` has 616
   questions on canceling, and none on the slip.

   *Right:* the drill follows up her canceling, since SPEC.md has it find the mistake and pick "the
   next question accordingly", and NOTES.md has that go on across trees. It does so without the slip
   (`bdadbadcdd` in the first drill): 6 or 7 of each 10 questions are then on canceling.

   *Seen:* of her next 50 questions (seeds 1 to 5), just one could show canceling. Still canceling
   every time, she got 9 of 10, and then 10 of 10 four times. If she has learned instead, and gets
   all 50 right, `report` still says `Likely (6 of 7)`, where without the slip it says "Since
   corrected". So both her score and her report mislead, with no warning.
2. **Two seconds of changes end a drill, which says that the tree has no more questions.**

       mkdir t; for i in $(seq 300); do demo/make-tree.sh t/$i; done
       (sleep 2; timeout 2 sh -c 'while :; do find t -exec touch -h {} +; done') &
       (sleep 2.2; yes a) | pathdrill drill t --seed 1

   *Right:* the question is "withdrawn and replaced", as NOTES.md says, since the tree is soon still
   and has thousands of questions. NOTES.md allows only one new survey in a search, but a drill that
   gives up for that reason shouldn't say that the questions have run out.

   *Seen,* in 3 runs of 3: after the withdrawal it was silent for 5 seconds, of which the last 3
   were after the changes had stopped. Then it printed `There are no more questions to ask about
   this tree.` and `You got 0 of 0 right.`, and exited with 0. In the tree with 720 mixed links, two
   seconds of `touch` and `chmod` brought 44 seconds of silence, and the same ending. One quick
   restore (`rm -rf t/*; cp -a master/. t`) ended 2 of 4 drills whose replies were typed ahead, but
   none of 30 that had just one reply during it.

### For the owner to decide
These follow NOTES.md's rules, but could hurt a user.

1. **Two likely mistakes can crowd out the rest.** The "turn on something else" can go to the other
   one. In the demo tree, ten students each counted a link as a folder, stopped at a link, and let a
   slash follow a file. Three were never asked about that last mistake in ten drills of ten. Of ten
   who canceled `..`, read targets from the working folder and followed only one link, none was told
   of the third. Should some turns be kept for mistakes that aren't yet suspected?
2. **A mistake that a tree can't single out is never "Likely", and `survey` gives no advice on it,**
   beyond a 0 in its last column. Take the links `srv/conf -> ../etc/conf`, `home/app ->
   ../srv/releases/v1` and `home/c -> T/etc/conf`. A student whose only mistake was to read targets
   from the working folder had it as "Possible" at 21 of 21, beside three that she never made.
3. **A relapse is slow to show.** After six perfect drills, a student began to cancel `..`. Her 20
   old right answers on it meant that it took 21 wrong ones to be "Likely".

Two smaller things: `drill --record ana >> ana` prints into the record, and spoils it. A file
whose lease another program won't give up held `survey` for 45 seconds. I didn't try a real mount,
a power cut, or a file system without times of creation.
