import ./candidates
import ./samples

test "each question offers the truth and every misreading, once each" (seed: u16) {
  var rng = random.new(seed)
  tree = samples.random_tree(edit rng)
  for puzzle in candidates.find_puzzles(tree, edit rng).first_items(30) {
    question = Question.new(tree, puzzle, edit rng)
    answers = question.choices.map(choice => choice.answer)
    expect 4 <= answers.size <= 8
    expect answers.count(answer => answer == puzzle.truth) == 1
    expect puzzle.misreadings.all(wrong => answers.has(wrong.answer))

    inodes = answers.filter_map(answer => {
      if answer is :place(place) { some(tree.entry(place).identity.inode) } else { none }
    })

    expect Set.of(inodes).size == inodes.size
  }
}

fn classic_question(seed: Int) -> Question {
  var rng = random.new(seed)
  tree = samples.classroom()
  Question.new(tree, Puzzle.of(tree, "/t/home", "live/../notes") else panic("no puzzle"), edit rng)
}

test "a question watches the wrong routes as well as the true one" {
  expect classic_question(0).watched.join(" ")
    == "/ /t /t/home /t/home/live /t/home/notes /t/home/srv /t/srv /t/srv/app /t/srv/notes"
}

test "the right choice has no favorite position" {
  positions = List.filled_by(200, seed => {
    question = classic_question(seed)
    question.choices.find_where(choice => choice.answer == question.puzzle.truth)
  })

  for position in 0..4 {
    expect 30 <= positions.count(found => found == position) <= 70
  }
}

test "what a question shows is enough to answer it, rightly or under any mistake" (seed: u16) {
  var rng = random.new(seed)
  tree = samples.random_tree(edit rng)
  for puzzle in candidates.find_puzzles(tree, edit rng).first_items(30) {
    watched = Question.new(tree, puzzle, edit rng).watched
    var shown = copy tree
    shown.entries.retain((place, _) => watched.has(place))
    expect Puzzle.of(shown, puzzle.start, puzzle.path) == puzzle
  }
}
