// What a survey saw of the practice tree, as a plain value.
import system { FileTime }
import ./places { Place }

// A pipe, a socket or a device counts as a file, since a path ends there in the same way.
pub type Kind = folder | file | link(target: Text)

// Two names with the same identity are one file, as hard links are.
pub data Identity { device: Int, inode: Int }

// Details that matter only for noticing a change. A folder has its time of creation, if the system
// reports one, and anything else has its time of last change.
pub data Stamp {
  mode: Int = 0,
  user: Int = 0,
  group: Int = 0,
  changed: FileTime? = none,
  created: Int? = none,
}

pub data Entry { kind: Kind, identity: Identity, stamp: Stamp = Stamp {} }

pub data Tree {
  top: Place,
  // This includes the folders above the top, which an absolute link passes through.
  entries: Map<Place, Entry> = Map(),
  // The names in each folder that could be listed.
  listings: Map<Place, List<Text>> = Map(),
  // The places that couldn't be examined or listed, each with the reason.
  unread: Map<Place, Text> = Map(),
  // When each folder last changed, as it does whenever a name in it comes or goes.
  folder_times: Map<Place, FileTime?> = Map(),
}

// A place with no entry may still exist, outside the tree or in a part that couldn't be read.
pub fn Tree.is_known_absent(self, place: Str) -> Bool {
  not @entries.has(place) and not @unread.has(place) and @listings.has(places.parent(place))
}

// Whether something is at this place, and it's the top or below it.
pub fn Tree.holds(self, place: Str) -> Bool {
  @entries.has(place) and places.is_within(place, @top)
}

pub fn Tree.is_folder(self, place: Str) -> Bool {
  @entries.get(place) is some(entry) and entry.kind is :folder
}

pub fn Tree.is_one_file(self, place: Str, other: Str) -> Bool {
  @entries.get(place) is some(one)
    and @entries.get(other) is some(two)
    and one.identity == two.identity
}

// The places that have appeared, gone or changed since an earlier survey.
pub fn Tree.changes_since(self, earlier: Tree) -> Set<Place> {
  either = @entries.keys() + earlier.entries.keys()
  Set.of(either.filter(place => @entries.get(place) != earlier.entries.get(place)))
}

// Whether no name has come or gone since an earlier survey, even for a moment.
pub fn Tree.has_kept_its_names(self, earlier: Tree) -> Bool {
  @listings == earlier.listings and @folder_times == earlier.folder_times
}

// Returns the names that are known to be in a folder. Anything else has none.
pub fn Tree.names_in(self, place: Str) -> [Text] {
  if @listings.get(place) is some(names) { names } else { [] }
}

// Looks up a place that a route has reached, or that a listing names.
pub fn Tree.entry(self, place: Str) -> Entry {
  @entries.get(place) else panic("a place that was reached has an entry")
}
