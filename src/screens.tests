import random
import ./routes { Answer }
import ./samples

fn classic() -> Question {
  var rng = random.new(0)
  Question.new(samples.classroom(), samples.puzzle("/t/home/app", "../live/../notes"), edit rng)
}

test "a question shows the part of the tree that any reading needs" {
  expect question(samples.classroom(), classic(), 2, 5).starts_with("""
    Question 2 of 5

      /t/
        home/
          app/
          live -> ../srv/app
          notes
        srv/
          app/
          notes

    Your working folder is /t/home/app
    What do you get if you open  ../live/../notes

      a)
    """)
}

test "a link's target is quoted like any other name" {
  var rng = random.new(0)
  tree = samples.tree_of(["\t", "far -> /t/\t", "near -> ./\t"])
  (path, target) = each(("far", `$'/t/\t'`), ("near", `$'./\t'`))
  puzzle = samples.puzzle("/t", path, tree)
  asked = Question.new(tree, puzzle, edit rng)
  expect question(tree, asked, 1, 1).contains(" -> {target}\n")
  expect verdict(
    tree,
    asked,
    Response { puzzle, answer: :missing },
    each(Style.whole, wording.short),
  ).contains("is a link to {target}")
}

test "the prompt ends at the last choice's letter" {
  choices = classic().choices
  expect prompt(choices) == "Your answer (a-d, or q to stop): "
  expect prompt(choices + choices[..2]) == "Your answer (a-f, or q to stop): "
}

test "a reply is one of the letters on offer, in either case" {
  choices = classic().choices
  expect parse_reply("a", choices) == :choose(choices[0])
  expect parse_reply(" D ", choices) == :choose(choices[3])
  expect parse_reply(each("q", "Quit"), choices) == :stop
  expect parse_reply([0xff], choices) is none
  expect parse_reply(each("", "e", "ab", "1"), choices) is none
}

fn verdict_on(answer: Answer) -> Text {
  verdict(samples.classroom(), classic(), Response { puzzle: classic().puzzle, answer }, :whole)
}

const what_linux_does = """
  Linux gives the file /t/srv/notes

    ..     climbs to /t/home
    live   is a link to ../srv/app, read from /t/home
      ..   climbs to /t
      srv  enters /t/srv
      app  enters /t/srv/app
    ..     climbs to /t/srv
    notes  is the file /t/srv/notes

  """

test "every verdict has Linux's answer and route, whatever the student chose" {
  expect verdict_on(:place("/t/srv/notes")) == "Right. {what_linux_does}\n"
  expect verdict_on(:not_folder) == """
    No. {what_linux_does}
    None of the mistakes that this drill knows leads to your answer.


    """

  expect verdict_on(:place("/t/home/notes")) == """
    No. {what_linux_does}
    Your answer is exactly where this mistake leads:
      * canceling .. against the name before it
        Linux first goes where that name leads, and .. climbs from there.


    """

  expect verdict_on(:missing) == """
    No. {what_linux_does}
    Your answer is exactly where any of these mistakes leads:
      * reading a link's target from the working folder
        A relative target starts in the folder that holds the link.
      * counting the link itself as a folder to climb out of
        A target's first .. already leaves the folder that holds the link.


    """
}

test "a short verdict has its choice's words, though the route keeps to two names" {
  var rng = random.new(0)
  tree = samples.classroom()
  puzzle = samples.puzzle("/t/home", "live/../app/run", tree)
  var asked = Question.new(tree, puzzle, edit rng)
  asked.restyle(tree, wording.short)
  screen = question(tree, asked, 1, 1)
  expect screen.contains(") the file …/srv/app/run\n")
    and screen.contains(") the file …/home/app/run\n")

  text = verdict(tree, asked, Response { puzzle, answer: :place("/t/home/app/run") }, wording.short)
  expect text.starts_with("No. Linux gives the file …/srv/app/run\n")
  expect text.contains("  run    is the file …/app/run\n")
}

fn named_after(answer: Answer) -> List<Mistake> {
  text = verdict_on(answer)
  Mistake.all.filter(mistake => text.contains(mistake.title))
}

test named_after {
  :place("/t/srv/notes")  => []
  :not_folder             => []
  :place("/t/home/notes") => [:cancels_parent]
  :missing                => [:target_from_working_folder, :target_from_inside_link]
}

test "the summary has the score and the evidence" {
  puzzle = classic().puzzle
  (right, wrong) = (
    Response { puzzle, answer: puzzle.truth },
    Response { puzzle, answer: :place("/t/home/notes") },
  )
  expect summary([], [wrong, right, wrong], 1) == """
    You got 1 of 3 right. 1 question was withdrawn.

    Likely (it predicted 2 of the 3 answers that could show it):
      * canceling .. against the name before it
        Linux first goes where that name leads, and .. climbs from there.

    """
}

test "the summary scores today's answers, and takes the saved ones before them as evidence" {
  puzzle = classic().puzzle
  right = Response { puzzle, answer: puzzle.truth }
  wrong = Response { puzzle, answer: :place("/t/home/notes") }
  expect summary([right], [], 0) == "You got 0 of 0 right.\nIn all, 1 of 1 right.\n"
  expect summary([wrong, wrong, right], [right], 1).starts_with("""
    You got 1 of 1 right. 1 question was withdrawn.
    In all, 2 of 4 right.

    Since corrected (it predicted 2 of the 4 answers that could show it):
    """)
}

test "each mistake has its own title and correction" {
  expect Set.of(Mistake.all.map(mistake => "{mistake.title}")).size == Mistake.all.size
  expect Set.of(Mistake.all.map(mistake => "{mistake.correction()}")).size == Mistake.all.size
}
