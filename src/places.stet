// A place is where something really is: an absolute path with no `.`, `..` or doubled slash, and no
// link before its last name. These functions work on the text alone.

pub type Place = Text

pub fn child(folder: Str, name: Str) -> Place {
  if folder == "/" { "/{name}" } else { "{folder}/{name}" }
}

// The root is its own parent, as it is in Linux.
pub fn parent(place: Str) -> Place {
  (above, _) = place.cut_last('/')
  if above.is_empty() { "/" } else { above }
}

// Splits any path at its slashes. Doubled, leading and trailing slashes add no name.
pub fn names(path: Str) -> List<Text> {
  var found = List<Text>()
  for name in path.split('/') {
    if not name.is_empty() { found.push(name) }
  }

  found
}

// Returns what follows a path's first move, if that move is `..`. A `.` is no move.
pub fn after_first_climb(path: Str) -> Str? {
  if path.starts_with("/") { return none }
  for name in path.split('/') {
    if name == ".." { return path.cut_text("..").1 }
    if name is not "." | "" { return none }
  }

  none
}

// Lists the root, each folder on the way down, and the place itself.
pub fn lineage(place: Str) -> List<Place> {
  var found: List<Place> = ["/"], at: Place = "/"
  for name in names(place) {
    at = child(at, name)
    found.push(at)
  }

  found
}

// Lists some places and all the folders above them, once each, with a folder before what's in it.
pub fn with_folders_above(given: [Place]) -> List<Place> {
  claim every place in given { result.has(place) }
  claim every place in result { result.has(parent(place)) }

  var found = Set<Place>()
  for index, place in given {
    invariant every done in given[..index] { found.has(done) }
    invariant every known in found { found.has(parent(known)) }

    var at = copy place
    while not found.has(at) {
      invariant every done in given[..index] { found.has(done) }
      invariant at == place or found.has(place)
      invariant every known in found { found.has(parent(known)) or parent(known) == at }

      found.add(at)
      at = parent(at)
    }
  }

  found.keys().sorted_by(place => names(place))
}

pub fn is_within(place: Str, folder: Str) -> Bool {
  place == folder or place.starts_with(child(folder, ""))
}

// Returns a place's last `count` names, or fewer if some of those are above `top`'s own name.
// Returns none if that leaves no name out, or if the place isn't within `top`.
pub fn last_names(place: Str, top: Str, count: Size) -> Text? {
  if not is_within(place, top) { return none }
  whole = names(place)
  left_out = max(whole.size - count, names(top).size - 1)
  if left_out > 0 { whole[left_out..].join("/") } else { none }
}

pub fn ends_with_names(place: Str, last: Str) -> Bool { place.ends_with("/{last}") }

// Returns the shortest relative path from a folder to a place, which passes through no link.
pub fn path_between(folder: Str, place: Str) -> Text {
  (from, to) = (names(folder), names(place))
  var common = 0
  while common < from.size and common < to.size and from[common] == to[common] { common += 1 }

  var steps: List<Text> = List.filled(from.size - common, "..")
  steps.extend(to[common..])
  if steps.is_empty() { "." } else { steps.join("/") }
}
