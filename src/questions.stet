// Turns a puzzle into a multiple-choice question.
import random { Rng }
import ./places { Place }
import ./puzzles { Puzzle }
import ./routes { Answer }
import ./trees { Tree }
import ./wording { Style }

// A question has more choices than this only if its readings give more answers.
const usual_choices = 4

pub data Choice { answer: Answer, style: Style, label: Text }

pub type Question {
  pub readonly puzzle: Puzzle,
  pub readonly choices: List<Choice>,
  // The question's files: all that it shows, and the names that it relies on being absent.
  pub readonly watched: List<Place>,
}

// The choices are picked by their whole places, so no style can change which are offered.
pub fn Question.new(tree: Tree, puzzle: Puzzle, edit rng: Rng) -> Question {
  proved require puzzle.has_no_alias(tree)
  claim result.puzzle == puzzle
  claim result.watched == puzzle.files(tree)
  claim are_distinct(tree, result.choices)
  claim result.choices.any(choice => choice.answer == puzzle.truth)
  claim are_labeled(tree, result.choices, :whole)

  // Wherever a mistake leads, a choice has the words for that.
  claim every wrong in puzzle.misreadings { has_words_for(tree, result.choices, wrong.answer) }

  watched = puzzle.files(tree)
  var choices: List<Choice> = [choice_of(tree, puzzle.truth, :whole)]
  for index, wrong in puzzle.misreadings {
    invariant every done in puzzle.misreadings[..index] {
      has_words_for(tree, choices, done.answer)
    }

    invariant every choice in choices {
      choice.answer == puzzle.truth
        or any other in puzzle.misreadings { other.answer == choice.answer }
    }

    offer(edit choices, tree, wrong.answer, edit rng)
  }

  for filler in fillers(tree, watched, edit rng) {
    if choices.size < usual_choices { offer(edit choices, tree, filler, edit rng) }
  }

  Question { puzzle, choices, watched }
}

pub spec fn Question.has_right_choice(self) -> Bool {
  any choice in @choices { choice.answer == @puzzle.truth }
}

// No choice could be taken for another place in the listing, or for another choice's.
pub spec fn Question.has_clear_choices(self, tree: Tree) -> Bool {
  every choice in @choices {
    (every listed in @watched {
      if tree.holds(listed) {
        not wording.could_mean(tree, choice.answer, choice.style, listed)
      }
    })
      and every other in @choices {
        if other.answer is :place(offered) {
          not wording.could_mean(tree, choice.answer, choice.style, offered)
        }
      }
  }
}

pub fn Question.right_choice(self) -> Choice {
  proved require @has_right_choice()
  claim @choices.has(result) and result.answer == @puzzle.truth

  @choices.first_where(choice => choice.answer == @puzzle.truth) else panic("one choice is right")
}

// Writes the same choices in a style, each with enough names to fit only its own place.
pub fn Question.restyle(edit self, tree: Tree, style: Style) {
  claim @puzzle == old @puzzle and @watched == old @watched
  claim have_same_answers(@choices, old @choices)
  claim if are_distinct(tree, old @choices) { are_distinct(tree, @choices) }
  claim if are_labeled(tree, old @choices, :whole) {
    are_labeled(tree, @choices, style) and @has_clear_choices(tree)
  }

  // The style is followed exactly unless a choice would fit two places, or two would read the same.
  spec is_enough = every choice in old @choices {
    every other in (old self).places(tree) {
      not wording.could_mean(tree, choice.answer, style, other)
    }
  }

  claim if is_enough
      and (old @choices).all_distinct(choice => wording.answer(tree, choice.answer, style)) {
    every choice in @choices { choice.style == style }
  }

  others = @places(tree)
  choices = @choices.map(choice => {
    choice_of(tree, choice.answer, style.apart_from(others, tree, choice.answer))
  })

  prove have_same_answers(choices, @choices)
  prove if is_enough {
    every choice in choices {
      choice.style == style and choice.label == wording.answer(tree, choice.answer, style)
    }
  }

  prove every choice in choices {
    every other in others {
      not wording.could_mean(tree, choice.answer, choice.style, other)
    }
  }

  // Different names are only tested to get different words, and no two choices may ever read alike.
  if not choices.any(choice => has_twin(choice, choices)) { @choices = choices }
}

// The places in a question's listing, and those among its choices.
fn Question.places(self, tree: Tree) -> List<Place> {
  claim every place in @watched {
    if tree.holds(place) { result.has(place) }
  }

  claim every choice in @choices {
    if choice.answer is :place(place) { result.has(place) }
  }

  claim every place in result {
    (@watched.has(place) and tree.holds(place))
      or any choice in @choices { choice.answer is :place(offered) and offered == place }
  }

  listed = @watched.filter(place => tree.holds(place))
  listed + routes.places_of(@choices.map(choice => choice.answer))
}

fn has_twin(choice: Choice, choices: [Choice]) -> Bool {
  choices.any(other => other.label == choice.label and other.answer != choice.answer)
}

spec fn have_same_answers(choices: [Choice], others: [Choice]) -> Bool {
  choices.size == others.size
    and every i in 0..choices.size { choices[i].answer == others[i].answer }
}

// No two choices read the same, give the same answer or name the same file.
pub spec fn are_distinct(tree: Tree, choices: [Choice]) -> Bool {
  every i in 0..choices.size {
    every j in 0..choices.size {
      if i != j { differ(tree, choices[i], choices[j]) }
    }
  }
}

spec fn differ(tree: Tree, one: Choice, other: Choice) -> Bool {
  one.label != other.label
    and one.answer != other.answer
    and not (one.answer is :place(a)
      and other.answer is :place(b)
      and tree.entries.get(a) is some(x)
      and tree.entries.get(b) is some(y)
      and x.identity == y.identity)
}

// Each choice has its own answer's words, and they're whole unless short ones were asked for.
pub spec fn are_labeled(tree: Tree, choices: [Choice], style: Style) -> Bool {
  every choice in choices {
    choice.label == wording.answer(tree, choice.answer, choice.style)
      and (choice.style is :whole or style is not :whole)
  }
}

spec fn has_words_for(tree: Tree, choices: [Choice], answer: Answer) -> Bool {
  any choice in choices { choice.label == wording.answer(tree, answer, :whole) }
}

fn choice_of(tree: Tree, answer: Answer, style: Style) -> Choice {
  Choice { answer, style, label: wording.answer(tree, answer, style) }
}

// Adds a choice at a random position, unless there's one like it already.
fn offer(edit choices: List<Choice>, tree: Tree, answer: Answer, edit rng: Rng) {
  claim if are_distinct(tree, old choices) { are_distinct(tree, choices) }
  claim every kept in old choices { choices.has(kept) }
  claim if are_labeled(tree, old choices, :whole) { are_labeled(tree, choices, :whole) }
  claim every choice in choices { choice.answer == answer or (old choices).has(choice) }
  claim has_words_for(tree, choices, answer)
    or any other in old choices { other.answer.is_same(answer, tree) }

  choice = choice_of(tree, answer, :whole)
  if choices.any(other => other.label == choice.label or other.answer.is_same(answer, tree)) {
    return
  }

  choices.insert(rng.below(choices.size + 1), choice)
}

// Plausible answers to make up the numbers. Errors are among them, so that seeing one is no hint.
fn fillers(tree: Tree, watched: [Place], edit rng: Rng) -> List<Answer> {
  var answers: List<Answer> = [:missing, :not_folder]
  for place in watched {
    if tree.holds(place) { answers.push(:place(place)) }
  }

  rng.shuffle(edit answers)
  answers + [:too_many_links]  // This is seldom believable, so it's the last resort.
}
