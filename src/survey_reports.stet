// What the `survey` command prints.
import system { FsError }
import unicode
import ./mistakes { Mistake }
import ./places { Place }
import ./puzzles { Puzzle }
import ./quoting { quoted }
import ./trees { Tree }

pub fn survey(
  tree: Tree,
  pool: [Puzzle],
  shut: Map<Place, FsError>,
  detours: Map<Place, Place>,
) -> Text {
  "{contents(tree)}{shut_files(shut)}{detour_advice(detours)}\n{coverage(pool)}"
}

fn coverage(pool: [Puzzle]) -> Text {
  var rows: List<List<Text>> = [["Mistake", "Questions", "That single it out"]], advice = ""
  for mistake in Mistake.all {
    revealing = pool.count(puzzle => puzzle.reveals(mistake))
    isolating = pool.count(puzzle => puzzle.isolates(mistake))
    rows.push([mistake.title, "{revealing}", "{isolating}"])
    if revealing == 0 { advice += "  {mistake.needs()}\n" }
  }

  counts = unicode.format_table(rows, [:left, :right, :right])
  if advice.is_empty() { counts } else { "{counts}\nTo test the rest, add:\n{advice}" }
}

fn contents(tree: Tree) -> Text {
  var folders = 0, files = 0, links = 0
  for place, entry in tree.entries {
    if place.size <= tree.top.size { continue }  // That's the top, or a folder above it.
    match entry.kind {
      :folder => folders += 1
      :file => files += 1
      :link(_) => links += 1
    }
  }

  var text = "{quoted(tree.top)} holds {folders.with_noun("folder", "folders")}, "
  text += "{files.with_noun("file", "files")} and {links.with_noun("link", "links")}.\n"
  for place, reason in tree.unread { text += "Couldn't read {quoted(place)}: {reason}.\n" }
  text
}

fn shut_files(shut: Map<Place, FsError>) -> Text {
  var text = ""
  for file in in_byte_order(shut) {
    reason: Text = match file.value {
      :denied => "permission denied"
      :not_file => "not a regular file"
      else => "{file.value}"
    }

    text += "No question ends at {quoted(file.key)}: {reason}.\n"
  }

  text
}

fn detour_advice(detours: Map<Place, Place>) -> Text {
  var text = ""
  for link in in_byte_order(detours) {
    text += "{quoted(link.key)} leaves the tree and comes back to {quoted(link.value)}. "
    text += "Link straight there to get questions on it.\n"
  }

  text
}

// A place's text would sort differently, if it has bytes that aren't UTF-8.
fn in_byte_order<T: Copy>(by_place: Map<Place, T>) -> List<MapEntry<Place, T>> {
  by_place.entry_list().sorted_by(entry => system.raw_name_bytes(entry.key))
}
