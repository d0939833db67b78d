import random
import ./puzzles { Puzzle }
import ./routes { Answer }
import ./samples

fn classic() -> Question {
  var rng = random.new(0)
  tree = samples.classroom()
  puzzle = Puzzle.of(tree, "/t/home/app", "../live/../notes") else panic("no puzzle")
  Question.new(tree, puzzle, edit rng)
}

test "a question shows the part of the tree that any reading needs" {
  expect question(samples.classroom(), classic(), 2, 5).starts_with("""
    Question 2 of 5

      /t/
        home/
          app/
          live -> ../srv/app
          notes
        srv/
          app/
          notes

    Your working folder is /t/home/app
    What do you get if you open  ../live/../notes

      a)
    """)
}

test "a reply is one of the letters on offer, in either case" {
  choices = classic().choices
  expect parse_reply("a", choices) == :choose(choices[0])
  expect parse_reply(" D ", choices) == :choose(choices[3])
  expect parse_reply("q", choices) == :stop
  expect parse_reply([0xff], choices) is none
  expect parse_reply(each("", "e", "ab", "1"), choices) is none
}

fn named_after(answer: Answer) -> List<Mistake> {
  text = verdict(samples.classroom(), Response { puzzle: classic().puzzle, answer })
  Mistake.all.filter(mistake => text.contains(mistake.title))
}

test named_after {
  :place("/t/srv/notes")  => []
  :not_folder             => []
  :place("/t/home/notes") => [:cancels_parent]
  :missing                => [:target_from_working_folder, :target_from_inside_link]
}

test "the summary has the score and the evidence" {
  puzzle = classic().puzzle
  (right, wrong) = (
    Response { puzzle, answer: puzzle.truth },
    Response { puzzle, answer: :place("/t/home/notes") },
  )
  expect summary([wrong, right, wrong], 1) == """
    You got 1 of 3 right. 1 question was withdrawn.

    Likely (it predicted 2 of the 3 answers that could show it):
      * canceling .. against the name before it
        Linux first goes where that name leads, and .. climbs from there.

    """
}
