// Trees and puzzles for the other modules' tests.
import io
import random { Rng }
import system
import unix { FileControl }
import ./places
import ./puzzles { Puzzle }
import ./trees { Entry, Identity, Kind, Tree }

// Builds a tree at /t from lines such as "folder/", "folder/file", "link -> target" and
// "hard_link = file". Folders on the way are made as needed.
pub fn tree_of(lines: [Str]) -> Tree {
  var tree = Tree { top: "/t" }
  tree.entries["/"] = Entry { kind: :folder, identity: Identity { device: 1, inode: 0 } }
  add(edit tree, "/t", :folder)
  for line in lines {
    if line.cut_text(" -> ") is (name, some(target)) {
      add(edit tree, "/t/{name}", :link(target))
    } else if line.cut_text(" = ") is (name, some(original)) {
      add(edit tree, "/t/{name}", :file)
      tree.entries["/t/{name}"] = tree.entries.get("/t/{original}") else panic("no such file")
    } else {
      add(
        edit tree,
        "/t/{line.trim_suffix("/")}",
        if line.ends_with("/") { :folder } else { :file },
      )
    }
  }

  tree
}

fn add(edit tree: Tree, place: Str, kind: Kind) {
  if tree.entries.has(place) { return }
  folder = places.parent(place)
  add(edit tree, folder, :folder)
  tree.entries[place] = Entry { kind, identity: Identity { device: 1, inode: tree.entries.size } }
  if kind is :folder { tree.listings[place] = [] }
  if edit tree.listings.get(folder) is some(names) {
    names.push(places.path_between(folder, place))
  }
}

// A tree with a link of each sort.
pub fn classroom() -> Tree {
  tree_of([
    "home/notes",
    "home/app/run",
    "home/live -> ../srv/app",
    "home/memo -> /t/srv/notes",
    "home/start -> ../srv/latest",
    "home/again -> memo",
    "home/gone -> nowhere",
    "home/loop -> loop",
    "srv/notes",
    "srv/app/run",
    "srv/latest -> app/run",
  ])
}

// The path has to be one that some mistake gets wrong.
pub fn puzzle(start: Str, path: Str, tree: Tree = classroom()) -> Puzzle {
  Puzzle.of(tree, start, path) else panic("no puzzle")
}

// A small tree with few names, so that links often meet each other. It has hard links too.
pub fn random_tree(edit rng: Rng) -> Tree {
  words = ["a", "b", "c", "..", ".."]
  var lines: List<Text> = ["original"], waiting: List<Text> = [""]
  while waiting.pop() is some(folder) {
    for name in words[..3] {
      roll = rng.below(10)
      if roll < 4 and folder.count("/") < 2 {
        lines.push("{folder}{name}/")
        waiting.push("{folder}{name}/")
      } else if roll < 7 {
        target = List.filled_by(1 + rng.below(3), _ => words[rng.below(words.size)]).join("/")
        lines.push("{folder}{name} -> {if rng.chance(0.2) { "/t/" } else { "" }}{target}")
      } else {
        lines.push("{folder}{name}{if roll == 9 { " = original" } else { "" }}")
      }
    }
  }

  tree_of(lines.map(line => line[..]))
}

// Makes a link on the fake disk, in place of whatever had that name.
pub fn put_link(place: Str, target: Str) {
  folder = places.parent(place)
  io.remove(system.any_path(place))
  opened = io.Folder.open_to_edit(system.any_path(folder))
  expect FileControl.any_link_in(target, opened.handle, places.path_between(folder, place)) is :done
}
