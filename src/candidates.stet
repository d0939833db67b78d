// Proposes paths around the tree's links and files, and keeps those that make puzzles.
import random { Rng }
import ./places { Place }
import ./puzzles { Puzzle, PuzzleId }
import ./routes { Answer }
import ./trees { Tree }

// Sampling keeps the search quick however large the tree is.
const anchors_per_shape = 8
const names_per_folder = 3

pub fn find_puzzles(tree: Tree, edit rng: Rng) -> List<Puzzle> {
  claim every puzzle in result { puzzle.is_about(tree) }
  claim puzzles.are_distinct(result)

  folders = tree.listings.keys()
  var found = List<Puzzle>(), tried = Set<PuzzleId>()
  for anchor in anchors(tree, edit rng) {
    invariant puzzles.are_distinct(found)
    invariant every puzzle in found { tried.has(puzzle.id()) }

    tails = endings(tree, anchor, edit rng)
    for start in starts(tree, anchor, folders, edit rng) {
      for tail in tails {
        path = places.path_between(start, anchor) + tail
        id = PuzzleId { start, path }
        if tried.has(id) { continue }
        tried.add(id)
        if Puzzle.of(tree, start, path) is some(puzzle) { found.push(puzzle) }
      }
    }
  }

  spec in_order = found
  rng.shuffle(edit found)
  proof permutation_distinct(found, in_order, puzzle => puzzle.id())
  found
}

// What decides which mistakes a link can reveal. A plain file has the default shape.
data Shape {
  is_link: Bool = false,
  is_absolute: Bool = false,
  climbs_first: Bool = false,
  is_chain: Bool = false,
  ending: Ending = :file,
}

type Ending = file | folder_beside | folder_elsewhere | loops | breaks

// Picks the links and files to build paths around. Each shape is sampled separately, so that one
// chain isn't lost among ten thousand plain links.
fn anchors(tree: Tree, edit rng: Rng) -> List<Place> {
  var by_shape = Map<Shape, List<Place>>()
  for place, entry in tree.entries {
    shape = match entry.kind {
      :folder => continue
      :file => Shape {}
      :link(target) => shape_of_link(tree, place, target)
    }

    by_shape.get_or_insert(shape, []).push(place)
  }

  var picked = List<Place>()
  for _, alike in by_shape { picked += rng.sample(alike, anchors_per_shape) }
  picked
}

fn shape_of_link(tree: Tree, link: Str, target: Str) -> Shape {
  answer = routes.resolve(tree, tree.top, link).answer
  Shape {
    is_link: true,
    is_absolute: target.starts_with("/"),
    climbs_first: places.after_first_climb(target) is not none,
    is_chain: answer != routes.resolve(tree, tree.top, link, :follows_one_link).answer,
    ending: ending_of(tree, link, answer),
  }
}

fn ending_of(tree: Tree, link: Str, answer: Answer?) -> Ending {
  match answer {
    some(:place(place)) if not tree.is_folder(place) => :file
    some(:place(place)) if places.parent(place) == places.parent(link) => :folder_beside
    some(:place(_)) => :folder_elsewhere
    some(:too_many_links) => :loops
    some(:missing | :not_folder) | none => :breaks
  }
}

// Picks working folders: the anchor's own, some above and below it, the one where its chain of
// links ends, and some from anywhere.
fn starts(tree: Tree, anchor: Str, folders: [Place], edit rng: Rng) -> List<Place> {
  home = places.parent(anchor)
  beside = tree.names_in(home).map(name => places.child(home, name))
  var picked: List<Place> = [home, tree.top]
  if home != tree.top { picked.push(places.parent(home)) }
  steps = routes.resolve(tree, tree.top, anchor).steps
  if steps.last_where(step => step.move is :follow(_)) is some(last_link) {
    picked.push_unique(places.parent(last_link.place))
  }

  picked += rng.sample(beside.filter(place => tree.is_folder(place)), 1)
  picked + rng.sample(folders, 2)
}

// Picks what to put after the anchor's name.
fn endings(tree: Tree, anchor: Str, edit rng: Rng) -> List<Text> {
  answer = routes.resolve(tree, tree.top, anchor).answer
  reached: Place = if answer is some(:place(place)) { place } else { anchor }

  var picked: List<Text> = ["", "/"]
  for name in rng.sample(tree.names_in(reached), names_per_folder) { picked.push("/{name}") }

  var apparent: Place = anchor, actual = reached
  for climb in ["/..", "/../.."] {
    (apparent, actual) = (places.parent(apparent), places.parent(actual))
    picked.push(climb)
    for name in telling_names(tree, apparent, actual, edit rng) { picked.push("{climb}/{name}") }
  }

  picked
}

// Picks names from two folders that a student might confuse. A name that's in both is the best
// kind, since then the wrong route ends at something real too.
fn telling_names(tree: Tree, one: Str, other: Str, edit rng: Rng) -> List<Text> {
  in_other = Set.of(tree.names_in(other))
  in_both = tree.names_in(one).filter(name => in_other.has(name))
  var picked = rng.sample(in_both, names_per_folder)
  for folder in [one, other] {
    picked += rng.sample(tree.names_in(folder), names_per_folder)
  }

  picked
}
