# Notes

## Open questions about the spec
- **Which mistakes are "common"?** The spec names one. Six more were chosen here, and README.md
  lists all seven. An instructor should check them against what the class really gets wrong.
- **What are a question's "files", and when have they "changed"?** Taken widely: every name that
  the question shows or that any reading of its path looks up, even one that wasn't there. Editing
  such a file counts, though it can't alter the answer. A new, unrelated name beside it doesn't.
- **What if two mistakes predict the same answer?** Both are named as possible, and the next
  question tells them apart if the tree allows it.
- **Should a student's results be kept?** The spec doesn't say so, and nothing is saved.

## Rules that must always hold
1. I'm graded only on an answer that the real file system confirmed after I replied.
2. If a question's files change while I think, it's withdrawn, and counts neither for nor against me.
3. I'm told that I have a misunderstanding only if it predicts exactly the answer that I gave.
4. No two choices are the same, in their words or as two names for one file.
5. Exactly one choice is right, and at least one wrong choice is where a known mistake leads.
6. The route that I'm shown is the one that Linux takes.
7. The drill never changes the practice tree.
