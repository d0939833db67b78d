// What the instructor's commands print.
import ./quoting { quoted }
import ./trees { Tree }

pub fn survey(tree: Tree) -> Text {
  var folders = 0, files = 0, links = 0
  for place, entry in tree.entries {
    if place.size <= tree.top.size { continue }  // That's the top, or a folder above it.
    match entry.kind {
      :folder => folders += 1
      :file => files += 1
      :link(_) => links += 1
    }
  }

  var text = "{quoted(tree.top)} holds {folders.with_noun("folder", "folders")}, "
  text += "{files.with_noun("file", "files")} and {links.with_noun("link", "links")}.\n"
  for place, reason in tree.unread { text += "Couldn't read {quoted(place)}: {reason}.\n" }
  text
}
