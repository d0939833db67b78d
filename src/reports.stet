// What the instructor's commands print.
import ./mistakes { Mistake }
import ./quoting { quoted }
import ./routes { Answer, Step }
import ./trees { Tree }
import ./wording

pub fn survey(tree: Tree) -> Text {
  var folders = 0, files = 0, links = 0
  for place, entry in tree.entries {
    if place.size <= tree.top.size { continue }  // That's the top, or a folder above it.
    match entry.kind {
      :folder => folders += 1
      :file => files += 1
      :link(_) => links += 1
    }
  }

  var text = "{quoted(tree.top)} holds {folders.with_noun("folder", "folders")}, "
  text += "{files.with_noun("file", "files")} and {links.with_noun("link", "links")}.\n"
  for place, reason in tree.unread { text += "Couldn't read {quoted(place)}: {reason}.\n" }
  text
}

// Shows a path's true route and answer, and then each mistake that would lead somewhere else.
pub fn explanation(tree: Tree, start: Str, path: Str, steps: [Step], truth: Answer) -> Text {
  var text = "From {quoted(start)}:\n{wording.route(steps)}"
  text += "That leads to {wording.answer(tree, truth)}\n"
  for mistake in Mistake.all {
    misread = routes.resolve(tree, start, path, mistake).answer else continue
    if misread != truth {
      text += "By {mistake.title}:\n  {wording.answer(tree, misread)}\n"
    }
  }

  text
}
