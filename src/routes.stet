// Resolves a path in a surveyed tree a name at a time, as path_resolution(7) describes.
import ./places { Place }
import ./trees { Tree }

pub const max_links = 40  // Linux follows no more than this many links for one path.

pub type Answer = place(Place) | missing | not_folder | too_many_links

pub type Move =
  | restart
  | stay
  | climb
  | enter
  | find_file
  | follow(target: Text)
  | missing
  | not_folder
  | circle
  | too_many_links

// `word` is the part of the path that was read, and `depth` is how many links' targets it's inside.
pub data Step { depth: Size, word: Text, move: Move, place: Place }

// There's no answer if the path leaves the tree, or needs a part that couldn't be surveyed.
pub data Route { steps: List<Step>, answer: Answer? }

// Resolves `path` from the working folder `start`.
pub fn resolve(tree: Tree, start: Str, path: Str) -> Route {
  var walk = Walk { at: start }
  walk.read_path(tree, path) catch stop { return Route { steps: walk.steps, answer: stop.answer } }

  is_inside = places.is_within(walk.at, tree.top)
  Route { steps: walk.steps, answer: if is_inside { :place(walk.at) } else { none } }
}

type Walk {
  at: Place,
  steps: List<Step> = [],
  open_links: List<Place> = [],  // the links whose targets are being read, outermost first
  links_followed: Size = 0,
}

// Ends a walk before the end of its path.
type Stop { answer: Answer? }

fn Walk.read_path(edit self, tree: Tree, path: Str) {
  rest = if path.starts_with("/") { @restart(tree, path) } else { path }
  for name in places.names(rest) { @read_name(tree, name) }
  if path.ends_with("/") { @need_folder(tree, "/") }
}

// Begins an absolute path, and returns the rest of it. The way down to the tree's top has no link
// in it, so that's taken as one step.
fn Walk.restart(edit self, tree: Tree, path: Str) -> Text {
  base: Place = if places.is_within(path, tree.top) { tree.top } else { "/" }
  @go(base, :restart, base)
  path.trim_prefix(base)
}

fn Walk.read_name(edit self, tree: Tree, name: Str) {
  @need_folder(tree, name)
  match name {
    "." => @note(name, :stay, @at)
    ".." => @go(name, :climb, places.parent(@at))
    else => @look_up(tree, name)
  }
}

fn Walk.need_folder(edit self, tree: Tree, word: Str) {
  if tree.is_folder(@at) { return }
  @note(word, :not_folder, @at)
  fail Stop { answer: :not_folder }
}

fn Walk.look_up(edit self, tree: Tree, name: Str) {
  place = places.child(@at, name)
  if tree.is_known_absent(place) {
    @note(name, :missing, place)
    fail Stop { answer: :missing }
  }

  entry = tree.entries.get(place) else fail Stop { answer: none }
  match entry.kind {
    :folder => @go(name, :enter, place)
    :file => @go(name, :find_file, place)
    :link(target) => @follow(tree, name, place, target)
  }
}

fn Walk.follow(edit self, tree: Tree, name: Str, link: Place, target: Str) {
  // A link that's met inside its own target would go round until Linux gave up.
  is_circle = @open_links.has(link)
  if is_circle or @links_followed >= max_links {
    @note(name, if is_circle { :circle } else { :too_many_links }, link)
    fail Stop { answer: :too_many_links }
  }

  @note(name, :follow(target), link)
  @links_followed += 1
  @open_links.push(link)
  @read_path(tree, target)
  _ = @open_links.pop()
}

fn Walk.go(edit self, word: Str, move: Move, place: Str) {
  @note(word, move, place)
  @at = place
}

fn Walk.note(edit self, word: Str, move: Move, place: Str) {
  @steps.push(Step { depth: @open_links.size, word, move, place })
}
