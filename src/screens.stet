// What the student reads and types.
import ./diagnosis { Response }
import ./mistakes { Mistake }
import ./places { Place }
import ./questions { Choice, Question }
import ./quoting { quoted }
import ./routes
import ./trees { Tree }
import ./wording { Style }

pub const introduction = """
  Each question shows the part of the tree that it needs, and -> marks a symbolic link.
  If a path asks for a name that isn't shown, that name doesn't exist.


  """

pub fn question(tree: Tree, asked: Question, number: Int, count: Int) -> Text {
  var text = "Question {number} of {count}\n\n{listing(tree, asked.watched)}\n"
  text += "Your working folder is {quoted(asked.puzzle.start)}\n"
  text += "What do you get if you open  {quoted(asked.puzzle.path)}\n\n"
  for index, choice in asked.choices { text += "  {letter(index)}) {choice.label}\n" }
  text + "\n"
}

// Draws the places that exist as an indented tree. They're in order, each folder before its names.
fn listing(tree: Tree, shown: [Place]) -> Text {
  var text = "  {quoted(tree.top).trim_suffix("/")}/\n"
  for place in shown {
    if place == tree.top or not tree.holds(place) { continue }
    depth = places.names(place).size - places.names(tree.top).size
    name = quoted(places.path_between(places.parent(place), place))
    text += "  ".repeat(depth + 1) + match tree.entry(place).kind {
      :folder => "{name}/\n"
      :file => "{name}\n"
      :link(target) => "{name} -> {quoted(target)}\n"
    }
  }

  text
}

fn letter(index: Int) -> Text { "{Char(u8('a' + index))}" }

pub fn prompt(choices: [Choice]) -> Text {
  "Your answer (a-{letter(choices.size - 1)}, or q to stop): "
}

pub type Reply = choose(Choice) | stop

// Returns none if the line is neither a choice's letter nor a request to stop.
pub fn parse_reply(line: [u8], choices: [Choice]) -> Reply? {
  claim if result is some(:choose(chosen)) {
    any index, choice in choices {
      choice == chosen
        and line.utf8() is some(typed)
        and typed.trim().lower_ascii() == letter(index)
    }
  }

  word = (try line.utf8()).trim().lower_ascii()
  if word is "q" | "quit" { return :stop }
  for index, choice in choices {
    if word == letter(index) { return :choose(choice) }
  }

  none
}

// The answer has its choice's words, so that it can't be taken for another choice.
pub fn verdict(tree: Tree, posed: Question, response: Response, style: Style) -> Text {
  proved require response.puzzle.is_about(tree)
  proved require posed.puzzle == response.puzzle and posed.has_right_choice()
  proved require questions.are_labeled(tree, posed.choices, style)

  // Whatever the student chose, it opens with the grade, the true answer and the true route.
  spec asked = response.puzzle
  spec grade = if response.answer == asked.truth { "Right." } else { "No." }
  spec truth = wording.answer(tree, asked.truth, posed.right_choice().style)
  spec true_route =
    wording.route(tree, routes.resolve(tree, asked.start, asked.path, none).steps, style)
  claim result.starts_with("{grade} Linux gives {truth}\n\n{true_route}\n")

  claim before lesson(mistake) { response.blamed().has(mistake) }
  claim before lesson(mistake) {
    routes.resolve(tree, asked.start, asked.path, mistake).answer == response.answer
  }

  puzzle = response.puzzle
  route = wording.route(tree, routes.resolve(tree, puzzle.start, puzzle.path).steps, style)
  var text = if response.is_right() { "Right." } else { "No." }
  text += " Linux gives {posed.right_choice().label}\n\n{route}\n"
  if response.is_right() { return text }

  blamed = response.blamed()
  text += match blamed.size {
    0 => "None of the mistakes that this drill knows leads to your answer.\n"
    1 => "Your answer is exactly where this mistake leads:\n"
    else => "Your answer is exactly where any of these mistakes leads:\n"
  }

  for mistake in blamed { text += lesson(mistake) }
  text + "\n"
}

pub fn summary(saved: [Response], today: [Response], withdrawn: Int) -> Text {
  claim before lesson(mistake) {
    (saved + today).any(response => response.blamed().has(mistake))
  }

  claim before diagnosis.findings(weighed) { weighed == saved + today }

  history = saved + today
  var text = "You got {wording.score(today)}"
  if withdrawn > 0 {
    text += " {withdrawn.with_noun("question was", "questions were")} withdrawn."
  }

  text += "\n"
  if not saved.is_empty() { text += "In all, {wording.score(history)}\n" }
  for finding in diagnosis.findings(history) {
    text += "\n{finding.standing.label} (it predicted {finding.fits} of the "
    text += "{finding.chances.with_noun("answer", "answers")} that could show it):\n"
    text += lesson(finding.mistake)
  }

  text
}

// This is the only way that a mistake is named to a student.
fn lesson(mistake: Mistake) -> Text { "  * {mistake.title}\n    {mistake.correction()}\n" }
