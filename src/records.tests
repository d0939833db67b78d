import random
import system
import ./candidates
import ./puzzles { Puzzle }
import ./samples

fn record_of(answers: [Graded]) -> Text {
  var saved = ""
  for graded in answers { saved += addition(saved.size, graded) }
  saved
}

fn canceled() -> Graded {
  puzzle = Puzzle.of(samples.classroom(), "/t/home", "live/../notes") else panic("no puzzle")
  Graded { top: "/t", response: Response { puzzle, answer: :place("/t/home/notes") } }
}

test "the format stays the same, so that students' records still open" {
  line = [
    `{"top":"/t","response":{"puzzle":{"start":"/t/home","path":"live/../notes",`,
    `"truth":{"place":"/t/srv/notes"},"misreadings":[`,
    `{"mistake":"cancels_parent","answer":{"place":"/t/home/notes"}},`,
    `{"mistake":"target_from_inside_link","answer":"missing"}]},`,
    `"answer":{"place":"/t/home/notes"}}}`,
  ].join("")
  expect record_of([canceled()]) == "%pathdrill record 1\n{line}\n"
}

test "answers read back as they were saved, whatever the names" (seed: u16, name: List<u8>) {
  var rng = random.new(seed)
  top = "/\n\"{system.decode_file_name(name)}"
  answers = candidates.find_puzzles(samples.random_tree(edit rng), edit rng)
    .first_items(5)
    .map(puzzle => Graded { top, response: Response { puzzle, answer: :place(top) } })
  saved = record_of(answers)
  expect parse(saved) == Contents { answers, end: saved.size }
}

test "a record that's cut anywhere keeps its whole lines, and can be added to" {
  graded = canceled()
  saved = record_of([graded, graded])
  for size in 0..=saved.size {
    contents = parse(saved.bytes[..size]) else panic("refused at {size}")
    whole = max(saved[..size].count("\n") - 1, 0)
    expect contents.answers == List.filled(whole, graded)
    expect saved[..contents.end] + addition(contents.end, graded)
      == record_of(List.filled(whole + 1, graded))
  }
}

test "zeros in the last line are a power cut's, and anywhere else they're damage" {
  one = record_of([canceled()])
  torn = "{one}\u{0}\u{0}\}\n"
  expect parse(torn) == parse(one)
  expect parse(torn + addition(torn.size, canceled())) is none
}

test "other files aren't records" {
  one = record_of([canceled()])
  other: Text = each(
    "\n",
    "path",
    "Bring the projector on Monday.",
    "\u{0}\u{0}",
    "%pathdrill record 2\n",
    "{one}a note\n",
    one.trim_prefix(heading),
    one.replace("cancels_parent", "a_newer_mistake"),
    one.replace("/t/srv/notes", "/t/home/notes"),  // A mistake can't lead to the right answer.
  )
  expect parse(other) is none
}
