// Resolves a path in a surveyed tree a name at a time, as path_resolution(7) describes, or as a
// student with one misunderstanding would.
import ./mistakes { Mistake }
import ./places { Place }
import ./trees { Tree }

pub const max_links = 40  // Linux follows no more than this many links for one path.

pub type Answer = place(Place) | missing | not_folder | too_many_links

// The places that some answers name. An error names none.
pub fn places_of(answers: [Answer]) -> List<Place> {
  claim every answer in answers {
    if answer is :place(place) { result.has(place) }
  }

  claim every place in result {
    any answer in answers { answer is :place(named) and named == place }
  }

  answers.filter_map(answer => if answer is :place(place) { some(place) } else { none })
}

// Whether two answers mean the same, as the names of two hard links to one file do.
pub fn Answer.is_same(self, other: Answer, tree: Tree) -> Bool {
  self == other or (self is :place(one) and other is :place(two) and tree.is_one_file(one, two))
}

pub type Move =
  | restart
  | stay
  | climb
  | enter
  | find_file
  | follow(target: Text)
  | missing
  | not_folder
  | circle
  | too_many_links

// `word` is the part of the path that was read, and `depth` is how many links' targets it's inside.
pub data Step { depth: Size, word: Text, move: Move, place: Place }

// There's no answer if the path leaves the tree, or needs a part that couldn't be surveyed.
// `unsurveyed` is the place that it had to stop at, if the survey says nothing about that.
pub data Route { steps: List<Step>, answer: Answer?, unsurveyed: Place? = none }

// Every place that a route depends on, whether or not anything was there.
pub fn Route.visited(self) -> List<Place> { @steps.map(step => step.place) }

// Resolves `path` from the working folder `start`. With no mistake, that's the true route.
pub fn resolve(tree: Tree, start: Str, path: Str, mistake: Mistake? = none) -> Route {
  var walk = Walk { mistake, start, at: start }
  walk.read_path(tree, path, is_last: true) catch stop {
    return Route { steps: walk.steps, answer: stop.answer, unsurveyed: stop.unsurveyed }
  }

  is_inside = places.is_within(walk.at, tree.top)
  Route { steps: walk.steps, answer: if is_inside { :place(walk.at) } else { none } }
}

type Walk {
  mistake: Mistake?,
  start: Place,
  at: Place,
  steps: List<Step> = [],
  open_links: List<Place> = [],  // the links whose targets are being read, outermost first
  links_followed: Size = 0,
}

// Ends a walk before the end of its path.
type Stop { answer: Answer?, unsurveyed: Place? = none }

// `is_last` says that nothing comes after this, in the whole path or in any link that led here.
fn Walk.read_path(edit self, tree: Tree, path: Str, is_last: Bool) {
  rest = if path.starts_with("/") { @restart(tree, path) } else { path }
  var names = places.names(rest)
  if @mistake == :cancels_parent { names = cancel_parents(names) }

  has_final_slash = path.ends_with("/")
  for index, name in names {
    @read_name(tree, name, is_last and index == names.size - 1 and not has_final_slash)
  }

  if has_final_slash { @need_folder(tree, "/") }
}

// Strikes out each name that has a `..` after it, without looking at what the name is.
fn cancel_parents(names: [Text]) -> List<Text> {
  var kept = List<Text>()
  for name in names {
    previous = kept.find_last_where(earlier => earlier != ".")
    if name == ".." and previous is some(index) and kept[index] != ".." {
      kept.truncate(index)
    } else {
      kept.push(name)
    }
  }

  kept
}

// Begins an absolute path, and returns the rest of it. The way down to the tree's top has no link
// in it, so that's taken as one step.
fn Walk.restart(edit self, tree: Tree, path: Str) -> Text {
  base: Place = if places.is_within(path, tree.top) { tree.top } else { "/" }
  @go(base, :restart, base)
  path.trim_prefix(base)
}

fn Walk.read_name(edit self, tree: Tree, name: Str, is_last: Bool) {
  @need_folder(tree, name)
  match name {
    "." => @note(name, :stay, @at)
    ".." => @go(name, :climb, places.parent(@at))
    else => @look_up(tree, name, is_last)
  }
}

fn Walk.need_folder(edit self, tree: Tree, word: Str) {
  if tree.is_folder(@at) { return }
  if @mistake == :file_as_folder and word is ".." | "/" { return }
  @note(word, :not_folder, @at)
  fail Stop { answer: :not_folder }
}

fn Walk.look_up(edit self, tree: Tree, name: Str, is_last: Bool) {
  place = places.child(@at, name)
  if tree.is_known_absent(place) {
    @note(name, :missing, place)
    fail Stop { answer: :missing }
  }

  entry = tree.entries.get(place) else fail Stop { answer: none, unsurveyed: place }
  match entry.kind {
    :folder => @go(name, :enter, place)
    :file => @go(name, :find_file, place)
    :link(_) if is_last and @stops_short() => @go(name, :find_file, place)
    :link(target) => @follow(tree, name, place, target, is_last)
  }
}

// Whether this reader takes a link at the very end for the answer.
fn Walk.stops_short(self) -> Bool {
  @mistake == :stops_at_link or (@mistake == :follows_one_link and not @open_links.is_empty())
}

fn Walk.follow(edit self, tree: Tree, name: Str, link: Place, target: Str, is_last: Bool) {
  // A link that's met inside its own target would go round until Linux gave up.
  is_circle = @open_links.has(link)
  if is_circle or @links_followed >= max_links {
    @note(name, if is_circle { :circle } else { :too_many_links }, link)
    fail Stop { answer: :too_many_links }
  }

  @note(name, :follow(target), link)
  @links_followed += 1
  @open_links.push(link)
  if @mistake == :target_from_working_folder { @at = @start }
  @read_path(tree, target_as_read(target, @mistake), is_last)
  _ = @open_links.pop()
}

fn target_as_read(target: Str, mistake: Mistake?) -> Text {
  if mistake == :absolute_as_relative and target.starts_with("/") { return ".{target}" }
  if mistake == :target_from_inside_link and places.after_first_climb(target) is some(rest) {
    return ".{rest}"
  }

  target
}

fn Walk.go(edit self, word: Str, move: Move, place: Str) {
  @note(word, move, place)
  @at = place
}

fn Walk.note(edit self, word: Str, move: Move, place: Str) {
  @steps.push(Step { depth: @open_links.size, word, move, place })
}
