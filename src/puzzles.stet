import json { Json }
import ./mistakes { Mistake }
import ./places { Place }
import ./routes { Answer, resolve }
import ./trees { Tree }

pub data Misreading { mistake: Mistake, answer: Answer }

// A path on which the readings disagree, so that it's worth asking about.
pub type Puzzle {
  pub readonly start: Place,
  pub readonly path: Text,
  pub readonly truth: Answer,
  pub readonly misreadings: List<Misreading>,
}
  claim not @misreadings.is_empty()
  claim every misreading in @misreadings { misreading.answer != @truth }

pub Puzzle is Json

// Two puzzles are the same question if they ask about one path from one working folder, even if
// the tree has changed between them.
pub data PuzzleId { start: Place, path: Text }

pub fn Puzzle.id(self) -> PuzzleId { PuzzleId { start: @start, path: @path } }

// Whether a puzzle has this tree's answers: the true one, and that of just those mistakes which
// lead somewhere else.
pub spec fn Puzzle.is_about(self, tree: Tree) -> Bool {
  resolve(tree, @start, @path, none).answer == @truth
    and @has_no_alias(tree)
    and (every wrong in @misreadings {
      resolve(tree, @start, @path, wrong.mistake).answer == wrong.answer
    })
    and every mistake in Mistake.all {
      resolve(tree, @start, @path, mistake).answer == @truth
        or any wrong in @misreadings { wrong.mistake == mistake }
    }
}

// Whether the puzzle's different answers are different files too, and not hard links to one.
pub spec fn Puzzle.has_no_alias(self, tree: Tree) -> Bool {
  every wrong in @misreadings {
    not @truth.is_same(wrong.answer, tree) and every other in @misreadings {
      other.answer == wrong.answer or not other.answer.is_same(wrong.answer, tree)
    }
  }
}

// No two are the same question.
pub spec fn are_distinct(pool: [Puzzle]) -> Bool { pool.all_distinct(puzzle => puzzle.id()) }

// Reads a path in every way. Returns none if they all agree, or if a student's answer couldn't be
// traced to its mistake: when a reading leaves the survey, or two reach one file by different
// names.
pub fn Puzzle.of(tree: Tree, start: Str, path: Str) -> Puzzle? {
  claim if result is some(puzzle) {
    puzzle.start == start and puzzle.path == path and puzzle.is_about(tree)
  }

  truth = try resolve(tree, start, path).answer
  var misreadings = List<Misreading>(), seen: List<Answer> = [truth]
  for index, mistake in Mistake.all {
    invariant every done in Mistake.all[..index] {
      resolve(tree, start, path, done).answer == truth
        or any wrong in misreadings { wrong.mistake == done }
    }

    invariant seen.has(truth) and every wrong in misreadings { seen.has(wrong.answer) }

    // The early return below keeps hard links to one file out of `seen`.
    invariant every one in seen {
      every other in seen { one == other or not one.is_same(other, tree) }
    }

    answer = try resolve(tree, start, path, mistake).answer
    if seen.any(other => other != answer and other.is_same(answer, tree)) { return none }
    seen.push_unique(answer)
    if answer != truth { misreadings.push(Misreading { mistake, answer }) }
  }

  if misreadings.is_empty() { none } else { Puzzle { start, path, truth, misreadings } }
}

// Every place that any reading looks up, whether or not it exists, and the folders above those.
pub fn Puzzle.files(self, tree: Tree) -> List<Place> {
  claim every step in resolve(tree, @start, @path, none).steps { result.has(step.place) }
  claim every mistake in Mistake.all {
    every step in resolve(tree, @start, @path, mistake).steps { result.has(step.place) }
  }

  claim result.has(@start) and every place in result { result.has(places.parent(place)) }

  var visited = resolve(tree, @start, @path).visited()
  for mistake in Mistake.all { visited += resolve(tree, @start, @path, mistake).visited() }
  places.with_folders_above(visited + [@start])
}

// Returns the mistakes that explain a student's answer.
pub fn Puzzle.blame(self, answer: Answer) -> List<Mistake> {
  claim every mistake in result { @misreadings.has(Misreading { mistake, answer }) }
  claim every wrong in @misreadings {
    if wrong.answer == answer { result.has(wrong.mistake) }
  }

  // Nobody is accused of a mistake for being right.
  claim if answer == @truth { result.is_empty() }

  @misreadings.filter(wrong => wrong.answer == answer).map(wrong => wrong.mistake)
}

pub fn Puzzle.answer_under(self, mistake: Mistake) -> Answer {
  @misreadings.first_where(wrong => wrong.mistake == mistake)?.answer else @truth
}

// Whether a student with this mistake would get the puzzle wrong.
pub fn Puzzle.reveals(self, mistake: Mistake) -> Bool {
  @misreadings.any(wrong => wrong.mistake == mistake)
}

// Whether that student's wrong answer would be one that no other mistake gives.
pub fn Puzzle.isolates(self, mistake: Mistake) -> Bool {
  own = @misreadings.first_where(wrong => wrong.mistake == mistake) else return false
  @misreadings.count(wrong => wrong.answer == own.answer) == 1
}
