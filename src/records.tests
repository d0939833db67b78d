import random
import system
import ./candidates
import ./samples

fn record_of(answers: [Graded]) -> Text {
  var saved = "", end = Contents {}.end
  for graded in answers {
    saved += end.addition(graded)
    end = after_line(saved.size)
  }

  saved
}

fn canceled() -> Graded {
  puzzle = samples.puzzle("/t/home", "live/../notes")
  Graded { top: "/t", response: Response { puzzle, answer: :place("/t/home/notes") } }
}

test "the format stays the same, so that students' records still open" {
  line = [
    `{"top":"/t","response":{"puzzle":{"start":"/t/home","path":"live/../notes",`,
    `"truth":{"place":"/t/srv/notes"},"misreadings":[`,
    `{"mistake":"cancels_parent","answer":{"place":"/t/home/notes"}},`,
    `{"mistake":"target_from_inside_link","answer":"missing"}]},`,
    `"answer":{"place":"/t/home/notes"}}}`,
  ].join("")
  expect record_of([canceled()]) == "%pathdrill record 1\n{line}\n"
}

test "answers read back as they were saved, whatever the names" (seed: u16, name: List<u8>) {
  var rng = random.new(seed)
  top = "/\n\"{system.decode_file_name(name)}"
  answers = candidates.find_puzzles(samples.random_tree(edit rng), edit rng)
    .first_items(5)
    .map(puzzle => Graded { top, response: Response { puzzle, answer: :place(top) } })
  saved = record_of(answers)
  lacks: Lack = if answers.is_empty() { :heading } else { :nothing }
  expect parse(saved) == Contents { answers, end: End { offset: saved.size, lacks } }
}

test "a record that's cut anywhere keeps its whole answers, and can be added to" {
  graded = canceled()
  saved = record_of([graded, graded])
  for size in 0..=saved.size {
    contents = parse(saved.bytes[..size])
    whole = saved[..size].count(json.encode(graded))
    expect contents.answers == List.filled(whole, graded)
    expect saved[..contents.end.offset] + contents.end.addition(graded)
      == record_of(List.filled(whole + 1, graded))
  }
}

test "zeros in the last line are a power cut's, and anywhere else they're damage" {
  one = record_of([canceled()])
  torn = "{one}\u{0}\u{0}\}\n"
  expect parse(torn) == parse(one)
  expect parse(torn + after_line(torn.size).addition(canceled())) fails NotRecord {
    bad_line: some(3),
  }
}

test "other files aren't records" {
  one = record_of([canceled()])
  other: Text = each(
    "\n",
    "path",
    "Bring the projector on Monday.",
    "\u{0}\u{0}",
    "%pathdrill record 2\n",
    "%pathdrill record 10\n",
    "{one} \n",
    "{one}a note",
    "{one}a note\n",
    one.trim_prefix("{heading}\n"),
    one.replace("cancels_parent", "a_newer_mistake"),
    one.replace("/t/srv/notes", "/t/home/notes"),  // A mistake can't lead to the right answer.
  )
  expect parse(other) fails NotRecord { .. }
}

// A record of `count` answers as an editor might leave it, and where each answer ends.
fn edited_record(count: Int, edit rng: random.Rng) -> (Text, List<Int>) {
  line_ends = ["\n", "\r\n", "\n\n", "\r\n\r\n", "\n\r\n\n"]
  var text = "{heading}{line_ends[rng.below(line_ends.size)]}", ends = List<Int>()
  for _ in 0..count {
    text += json.encode(accented())
    ends.push(text.size)
    text += line_ends[rng.below(line_ends.size)]
  }

  (text, ends)
}

// A cut can fall inside a character or an escape of this one.
fn accented() -> Graded { Graded { ..canceled(), top: "/caf\u{e9}\u{1b}" } }

fn count_in(saved: [u8]) -> Int { parse(saved).answers.size }

// What a save keeps of a record, and what it adds.
fn save_to(saved: [u8]) -> (List<u8>, Text) {
  contents = parse(saved)
  (copy saved[..contents.end.offset], contents.end.addition(accented()))
}

test "whatever its line ends, and wherever it's cut, a record has just its whole answers" (
  seed: u8,
) {
  var rng = random.new(seed)
  (text, ends) = edited_record(2, edit rng)
  for size in 0..=text.size {
    whole = ends.count(end => end <= size)
    expect count_in(text.bytes[..size]) == whole

    (kept, added) = save_to(text.bytes[..size])
    expect count_in(concat([kept, added])) == whole + 1
  }
}

test "a save that's torn anywhere loses no earlier answer" (seed: u8) {
  var rng = random.new(seed)
  (text, ends) = edited_record(2, edit rng)
  (kept, added) = save_to(text.bytes[..ends[1] + rng.below(2)])
  for size in 1..added.size - 1 {
    (start, rest) = (added.bytes[..size], added.bytes[size..])
    zeros = List.filled(size, u8(0))
    for torn in [copy start, zeros, concat([zeros, rest]), concat([start, zeros])] {
      expect count_in(concat([kept, torn])) == 2

      (kept_again, added_again) = save_to(concat([kept, torn]))
      expect count_in(concat([kept_again, added_again])) == 3
    }
  }
}

test "a last line that has more than half an answer is never cut off, with or without its newline" {
  line = json.encode(canceled())
  last: Text = each(
    line + line,
    line + line[..20],
    line[..20] + line,
    "{line} late",
    "late {line}",
    line.replace("cancels_parent", "a_newer_mistake"),
  )
  expect parse("{heading}\n{line}\n{last}{each("", "\n")}") fails NotRecord { bad_line: some(3) }
}
