// What the `explain` command prints.
import ./mistakes { Mistake }
import ./puzzles { Misreading }
import ./routes { Answer, Step }
import ./trees { Tree }
import ./wording { Style }

// Shows a path's true route and answer, and then each mistake that would lead somewhere else.
pub fn explanation(
  tree: Tree,
  start: Str,
  path: Str,
  steps: [Step],
  truth: Answer,
  style: Style,
) -> Text {
  // No answer that's written here could be taken for a different one.
  claim before wording.answer(_, given, written) {
    (if truth is :place(end) { not wording.could_mean(tree, given, written, end) })
      and every mistake in Mistake.all {
        if routes.resolve(tree, start, path, mistake).answer is some(:place(end)) {
          not wording.could_mean(tree, given, written, end)
        }
      }
  }

  misreadings = misreadings_of(tree, start, path, truth)
  others = routes.places_of(misreadings.map(wrong => wrong.answer) + [truth])
  prove every mistake in Mistake.all {
    if routes.resolve(tree, start, path, mistake).answer is some(:place(end)) { others.has(end) }
  }

  var text = "From {wording.place(tree, start, style)}:\n{wording.route(tree, steps, style)}"
  text += "That leads to {wording.answer(tree, truth, style.apart_from(others, tree, truth))}\n"
  for Misreading { mistake, answer } in misreadings {
    words = wording.answer(tree, answer, style.apart_from(others, tree, answer))
    text += "By {mistake.title}:\n  {words}\n"
  }

  text
}

// A reading that leaves the survey has no answer, and is left out.
fn misreadings_of(tree: Tree, start: Str, path: Str, truth: Answer) -> List<Misreading> {
  Mistake.all.filter_map(mistake => {
    answer = try routes.resolve(tree, start, path, mistake).answer
    if answer == truth { none } else { some(Misreading { mistake, answer }) }
  })
}
