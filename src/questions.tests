import ./candidates
import ./samples

test "each question offers the truth and every misreading, once each" (seed: u16) {
  var rng = random.new(seed)
  tree = samples.random_tree(edit rng)
  for puzzle in candidates.find_puzzles(tree, edit rng).first_items(30) {
    question = Question.new(tree, puzzle, edit rng)
    answers = question.choices.map(choice => choice.answer)
    expect 4 <= answers.size <= 8
    expect answers.count(answer => answer == puzzle.truth) == 1
    expect puzzle.misreadings.all(wrong => answers.has(wrong.answer))

    inodes = answers.filter_map(answer => {
      if answer is :place(place) { some(tree.entry(place).identity.inode) } else { none }
    })

    expect Set.of(inodes).size == inodes.size
  }
}

fn classic_question(seed: Int) -> Question {
  var rng = random.new(seed)
  Question.new(samples.classroom(), samples.puzzle("/t/home", "live/../notes"), edit rng)
}

test "a question watches the wrong routes as well as the true one" {
  expect classic_question(0).watched.join(" ")
    == "/ /t /t/home /t/home/live /t/home/notes /t/home/srv /t/srv /t/srv/app /t/srv/notes"
}

test "the right choice has no favorite position" {
  positions = List.filled_by(200, seed => {
    question = classic_question(seed)
    question.choices.find_where(choice => choice.answer == question.puzzle.truth)
  })

  for position in 0..4 {
    expect 30 <= positions.count(found => found == position) <= 70
  }
}

test "what a question shows is enough to answer it, rightly or under any mistake" (seed: u16) {
  var rng = random.new(seed)
  tree = samples.random_tree(edit rng)
  for puzzle in candidates.find_puzzles(tree, edit rng).first_items(30) {
    watched = Question.new(tree, puzzle, edit rng).watched
    var shown = copy tree
    shown.entries.retain((place, _) => watched.has(place))
    expect Puzzle.of(shown, puzzle.start, puzzle.path) == puzzle
  }
}

// The short labels of some choices, in the tree /t/k. One that ends with a slash is a folder.
fn short_labels(names: [Str]) -> List<Text> {
  var tree = samples.tree_of(names.map(name => "k/{name}").map(line => line[..]))
  tree.top = "/t/k"
  answers = names.map(name => Answer.place("/t/k/{name.trim_suffix("/")}"))
  var question = classic_question(0)
  question.choices = answers.map(answer => choice_of(tree, answer, :whole))
  question.restyle(tree, wording.short)
  question.choices.map(choice => choice.label)
}

test "only choices that would fit another place keep more names, and as few as tell them apart" {
  expect short_labels(["x/a/b/f", "y/a/b/f", "y/c/b/f", "y/a/b/g"])
    == ["the file …/x/a/b/f", "the file …/y/a/b/f", "the file …/c/b/f", "the file …/b/g"]
}

test "a file and a folder with the same last names keep more of them too" {
  expect short_labels(["x/a/b", "y/a/b/"]) == ["the file …/x/a/b", "the folder …/y/a/b"]
}

test "a folder that's named as the tree is can be told from it, by whole places if need be" {
  expect short_labels(["f", "k/f", "k/k/f"])
    == ["the file /t/k/f", "the file /t/k/k/f", "the file …/k/k/k/f"]
}

test "short choices are the same answers in the same order, and no two read alike" (seed: u16) {
  var rng = random.new(seed)
  tree = samples.random_tree(edit rng)
  for puzzle in candidates.find_puzzles(tree, edit rng).first_items(30) {
    whole = Question.new(tree, puzzle, edit rng)
    var short = copy whole
    short.restyle(tree, wording.short)
    expect short.choices.map(choice => choice.answer) == whole.choices.map(choice => choice.answer)
    expect Set.of(short.choices.map(choice => choice.label)).size == whole.choices.size

    short.restyle(tree, :whole)
    expect short == whole
  }
}
