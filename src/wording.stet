// Puts answers and routes into words.
import unicode
import ./diagnosis { Response }
import ./disk { Doubt }
import ./places { Place }
import ./quoting { quoted }
import ./routes { Answer, Step }
import ./trees { Tree }

// How a place in the tree is written.
pub type Style = whole | last_names(count: Size)

pub const short: Style = :last_names(2)

// Returns the style for an answer that mustn't be taken for any of some other places. It keeps the
// fewest names that none of them ends with, and is whole if the names in the tree aren't enough.
pub fn Style.apart_from(self, others: [Place], tree: Tree, given: Answer) -> Style {
  claim every other in others { not could_mean(tree, given, result, other) }
  claim if self is :whole { result is :whole }

  // No name is added without need.
  claim if every other in others { not could_mean(tree, given, self, other) } { result == self }
  claim if self is :last_names(fewest) and result is :last_names(kept) {
    fewest <= kept and every count: Size {
      if fewest <= count < kept {
        any other in others { could_mean(tree, given, :last_names(count), other) }
      }
    }
  }

  :last_names(fewest) = self else return self
  :place(end) = given else return self
  for count in fewest..=max(fewest, places.names(end).size) {
    kept = places.last_names(end, tree.top, count) else return :last_names(count)
    if not others.any(other => other != end and places.ends_with_names(other, kept)) {
      return :last_names(count)
    }
  }

  :whole
}

pub fn place(tree: Tree, given: Str, style: Style) -> Text {
  if style is :last_names(count) and places.last_names(given, tree.top, count) is some(kept) {
    return "…/{quoted(kept)}"
  }

  quoted(given)
}

// The errors are worded as a student will meet them in a shell.
pub fn answer(tree: Tree, given: Answer, style: Style) -> Text {
  match given {
    :place(end) => match tree.entry(end).kind {
      :folder => "the folder {place(tree, end, style)}"
      :file => "the file {place(tree, end, style)}"
      :link(_) => "the link {place(tree, end, style)} itself"
    }
    :missing => "an error: No such file or directory"
    :not_folder => "an error: Not a directory"
    :too_many_links => "an error: Too many levels of symbolic links"
  }
}

// Whether an answer is written short, and some other place ends with all the names that it keeps.
pub spec fn could_mean(tree: Tree, given: Answer, style: Style, other: Str) -> Bool {
  given is :place(end)
    and other != end
    and style is :last_names(count)
    and places.last_names(end, tree.top, count) is some(kept)
    and places.ends_with_names(other, kept)
}

// Has a line for each step. The steps of a link's target are indented below the link.
pub fn route(tree: Tree, steps: [Step], style: Style) -> Text {
  rows: List<List<Text>> = steps.map(step => {
    ["{"  ".repeat(step.depth + 1)}{quoted(step.word)}", action(tree, step, style)]
  })

  unicode.format_table(rows, [:left, :left])
}

fn action(tree: Tree, step: Step, style: Style) -> Text {
  here = place(tree, step.place, style)
  match step.move {
    :restart => "is absolute, so the route starts again there"
    :stay => "stays in {here}"
    :climb => "climbs to {here}"
    :enter => "enters {here}"
    :find_file => "is the file {here}"
    :follow(target) if target.starts_with("/") => "is a link to {quoted(target)}"
    :follow(target) =>
      "is a link to {quoted(target)}, read from {place(tree, places.parent(step.place), style)}"
    :missing => "fails, since there's no {here}"
    :not_folder => "fails, since {here} isn't a folder"
    :circle => "is {here} again, so the links go round in a circle"
    :too_many_links => "fails, since Linux follows at most {routes.max_links} links"
  }
}

pub fn score(history: [Response]) -> Text {
  "{history.count(response => response.is_right())} of {history.size} right."
}

pub fn doubt(given: Doubt) -> Text {
  match given {
    :changed(file) => "{quoted(file)} has changed"
    :kernel_disagrees => "Linux doesn't give the answer that the survey predicts"
    :unreadable(reason) => "the answer couldn't be confirmed ({reason})"
  }
}
