import ./samples

// An answer in the classroom's tree, as a student with this mistake, or with none, would give it.
fn answer(start: Str, path: Str, mistake: Mistake?) -> Graded {
  puzzle = samples.puzzle(start, path)
  given = if mistake is some(held) { puzzle.answer_under(held) } else { puzzle.truth }
  Graded { top: "/t", response: Response { puzzle, answer: given } }
}

test "a report has each student's findings, and then the mistakes in order of need" {
  (slash, fixed) = (answer("/t/home", "notes/", :file_as_folder), answer("/t/srv", "notes/", none))
  ana = Student.new("ana", [
    slash,
    Graded { ..answer("/t/srv", "app/run/", :file_as_folder), top: "/t/srv" },
    fixed,
    answer("/t/srv", "latest", :stops_at_link),
  ])
  ben = Student.new("ben b", [slash, fixed, fixed, answer("/t/home", "live/../notes", none)])
  expect report([ana, ben, Student.new("cy", [])]) == """
    ana: 1 of 4 right.
      Possible (1 of 1): stopping at a link that ends the path
      Likely (2 of 3): letting .. or a final slash follow a file
        pathdrill explain /t/srv app/run/ --from /t/srv
    'ben b': 3 of 4 right.
      Since corrected (1 of 3): letting .. or a final slash follow a file
    cy: 0 of 0 right.

    Mistake                                               Tested  Likely  Possible  Since corrected
    letting .. or a final slash follow a file                  2       1         0                1
    stopping at a link that ends the path                      1       0         1                0
    canceling .. against the name before it                    1       0         0                0
    reading a link's target from the working folder            0       0         0                0
    counting the link itself as a folder to climb out of       1       0         0                0
    reading an absolute target as a relative one               0       0         0                0
    following only the first link of a chain                   0       0         0                0

    """
}

test "a path that begins with a dash goes last in the command" {
  puzzle = samples.puzzle("/t", "-x/a b/", samples.tree_of(["-x/a b"]))
  expect explain_command(Graded { top: "/t", response: Response { puzzle, answer: :missing } })
    == "pathdrill explain /t --from /t -- '-x/a b/'"
}
