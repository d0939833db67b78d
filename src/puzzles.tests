import ./samples

test "an answer is blamed on just the mistakes that lead to it" {
  puzzle = samples.puzzle("/t/home/app", "../live/../notes")
  expect puzzle.truth == :place("/t/srv/notes")
  expect puzzle.blame(:place("/t/home/notes")) == [:cancels_parent]
  expect puzzle.blame(:missing) == [:target_from_working_folder, :target_from_inside_link]
  expect puzzle.blame(:not_folder).is_empty()

  expect puzzle.isolates(:cancels_parent)
  expect puzzle.reveals(:target_from_inside_link) and not puzzle.isolates(:target_from_inside_link)
  expect not puzzle.reveals(:stops_at_link)
}

test "a path that everyone reads alike is no puzzle" {
  expect Puzzle.of(samples.classroom(), "/t/home", "app/../notes") is none
}

test "a mistake that reaches a hard link of the right file makes no puzzle" {
  tree = samples.tree_of(["srv/app/", "srv/notes", "notes = srv/notes", "live -> srv/app"])
  expect Puzzle.of(tree, "/t", "live/../notes") is none
}

test "a mistake whose answer is unknown makes no puzzle" {
  // Read from the working folder, the target ../srv/app is outside the tree.
  expect Puzzle.of(samples.classroom(), "/t", "home/live") is none
}
