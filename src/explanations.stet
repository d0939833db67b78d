// What the `explain` command prints.
import ./mistakes
import ./routes
import ./trees
import ./wording

// Shows a path's true route and answer, and then each mistake that would lead somewhere else.
pub fn explanation(
  tree: trees.Tree,
  start: Str,
  path: Str,
  steps: [routes.Step],
  truth: routes.Answer,
  style: wording.Style,
) -> Text {
  // No answer that's written here could be taken for a different one.
  claim before wording.answer(_, given, written) {
    (if truth is :place(end) { not wording.could_mean(tree, given, written, end) })
      and every mistake in mistakes.Mistake.all {
        if routes.resolve(tree, start, path, mistake).answer is some(:place(end)) {
          not wording.could_mean(tree, given, written, end)
        }
      }
  }

  readings =
    mistakes.Mistake.all.filter_map(mistake => routes.resolve(tree, start, path, mistake).answer)
  others = routes.places_of(readings + [truth])
  prove every mistake in mistakes.Mistake.all {
    if routes.resolve(tree, start, path, mistake).answer is some(:place(end)) { others.has(end) }
  }

  var text = "From {wording.place(tree, start, style)}:\n{wording.route(tree, steps, style)}"
  text += "That leads to {wording.answer(tree, truth, style.apart_from(others, tree, truth))}\n"
  for mistake in mistakes.Mistake.all {
    misread = routes.resolve(tree, start, path, mistake).answer else continue
    if misread != truth {
      words = wording.answer(tree, misread, style.apart_from(others, tree, misread))
      text += "By {mistake.title}:\n  {words}\n"
    }
  }

  text
}
