// Puts answers and routes into words.
import unicode
import ./diagnosis { Response }
import ./disk { Doubt }
import ./places
import ./quoting { quoted }
import ./routes { Answer, Step }
import ./trees { Tree }

// The errors are worded as a student will meet them in a shell.
pub fn answer(tree: Tree, given: Answer) -> Text {
  match given {
    :place(place) => match tree.entry(place).kind {
      :folder => "the folder {quoted(place)}"
      :file => "the file {quoted(place)}"
      :link(_) => "the link {quoted(place)} itself"
    }
    :missing => "an error: No such file or directory"
    :not_folder => "an error: Not a directory"
    :too_many_links => "an error: Too many levels of symbolic links"
  }
}

// Has a line for each step. The steps of a link's target are indented below the link.
pub fn route(steps: [Step]) -> Text {
  rows: List<List<Text>> = steps.map(step => {
    ["{"  ".repeat(step.depth + 1)}{quoted(step.word)}", action(step)]
  })

  unicode.format_table(rows, [:left, :left])
}

fn action(step: Step) -> Text {
  place = quoted(step.place)
  match step.move {
    :restart => "is absolute, so the route starts again there"
    :stay => "stays in {place}"
    :climb => "climbs to {place}"
    :enter => "enters {place}"
    :find_file => "is the file {place}"
    :follow(target) if target.starts_with("/") => "is a link to {quoted(target)}"
    :follow(target) =>
      "is a link to {quoted(target)}, read from {quoted(places.parent(step.place))}"
    :missing => "fails, since there's no {place}"
    :not_folder => "fails, since {place} isn't a folder"
    :circle => "is {place} again, so the links go round in a circle"
    :too_many_links => "fails, since Linux follows at most {routes.max_links} links"
  }
}

pub fn score(history: [Response]) -> Text {
  "{history.count(response => response.is_right())} of {history.size} right."
}

pub fn doubt(given: Doubt) -> Text {
  match given {
    :changed(place) => "{quoted(place)} has changed"
    :kernel_disagrees => "Linux doesn't give the answer that the survey predicts"
    :unreadable(reason) => "the answer couldn't be confirmed ({reason})"
  }
}
