import ./mistakes { Mistake }
import ./samples

fn puzzles_in(tree: Tree, seed: Int) -> List<Puzzle> {
  var rng = random.new(seed)
  find_puzzles(tree, edit rng)
}

test "a tree with a link of each sort can isolate every mistake" {
  found = puzzles_in(samples.classroom(), each(0..3))
  for mistake in Mistake.all { expect found.any(puzzle => puzzle.isolates(mistake)) }
  expect Set.of(found.map(puzzle => "{puzzle.start} {puzzle.path}")).size == found.size
}

test "a lone chain is found among many plain links" {
  var lines: List<Text> = ["file", "chain -> link0"]
  for number in 0..300 { lines.push("link{number} -> file") }
  found = puzzles_in(samples.tree_of(lines.map(line => line[..])), each(0..3))
  expect found.any(puzzle => puzzle.reveals(:follows_one_link))
}

expect puzzles_in(samples.tree_of([]), 0).is_empty()
expect puzzles_in(samples.tree_of(["a/b/", "c/"]), 0).is_empty()

// The least that an instructor might make of each mistake's `needs`.
table smallest_tree(mistake: Mistake) -> Str {
  :cancels_parent             => "a/b/,link -> a/b"
  :target_from_working_folder => "a/file,a/link -> file"
  :target_from_inside_link    => "file,a/link -> ../file"
  :absolute_as_relative       => "file,link -> /t/file"
  :stops_at_link              => "file,link -> file"
  :follows_one_link           => "file,link -> file,chain -> link"
  :file_as_folder             => "file"
}

test "the survey's advice is enough to reveal each mistake" {
  mistake = each(Mistake.all)
  tree = samples.tree_of(smallest_tree(mistake).split(',').list())
  expect puzzles_in(tree, 0).any(puzzle => puzzle.reveals(mistake))
}
