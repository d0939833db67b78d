// Everything that the program asks of the real file system about the practice tree. It never reads
// a file's contents.
import file_details
import io
import system { FsError }
import unix { FileInfo, Metadata }
import ./places { Place }
import ./puzzles { Puzzle }
import ./routes { Answer }
import ./trees { Entry, Identity, Kind, Stamp, Tree }

// Records all that's below a folder, without following links. A part that can't be read is noted
// in the tree, and only an unreadable top is a failure.
pub fn survey(top: Place) -> Tree {
  var tree = Tree { top }
  for place in places.lineage(top) {
    entry = entry_at(place) else fail io.error(path_of(place), :missing)

    // A link may have been put here since the top was resolved. Nothing below it would then be
    // where its place says.
    if entry.kind is not :folder { fail io.error(path_of(place), :not_folder) }
    tree.entries[place] = entry
  }

  var waiting = survey_folder(edit tree, top)
  while waiting.pop() is some(folder) {
    waiting += survey_folder(edit tree, folder) catch e {
      tree.unread[folder] = "{e.reason}"
      continue
    }
  }

  tree
}

// Records what's directly in a folder, and returns the folders among that.
fn survey_folder(edit tree: Tree, folder: Str) -> List<Place> {
  tree.folder_times[folder] = file_details.metadata(path_of(folder), follow: false)?.changed
  var names = List<Text>(), subfolders = List<Place>()
  for name in io.list_names(path_of(folder)) {
    place = places.child(folder, name)
    found = entry_at(place) catch e {
      tree.unread[place] = "{e.reason}"
      continue
    }

    entry = found else continue  // It has been removed since the listing.
    if entry.kind is :folder { subfolders.push(place) }
    tree.entries[place] = entry
    names.push(name)
  }

  tree.listings[folder] = names
  subfolders
}

// Why an answer can't be relied on.
pub type Doubt = changed(Place) | kernel_disagrees | unreadable(reason: Text)

// A question asks what opening a path gives, so an answer that's a place has to open as well.
pub fn find_doubt_in_puzzle(tree: Tree, puzzle: Puzzle, watched: [Place]) -> Doubt? {
  // Opening can wait for another program's lease, so the check for changes comes after it.
  refusal = if puzzle.truth is :place(place) { refusal_to_open(place) } else { none }
  find_doubt(tree, puzzle.start, puzzle.path, puzzle.truth, watched)
    else Doubt.unreadable("{try refusal}")
}

// Returns the tree's files that can't be a right answer, each with the reason.
pub fn find_shut_files(tree: Tree) -> Map<Place, FsError> {
  claim every place, entry in tree.entries {
    if entry.kind is :file { result.has(place) or refusal_to_open(place) returned none }
  }

  claim every place, reason in result {
    any refusal_to_open(tried) returned given { tried == place and given == reason }
  }

  var shut = Map<Place, FsError>()
  for place, entry in tree.entries {
    if entry.kind is :file and refusal_to_open(place) is some(reason) { shut[place] = reason }
  }

  shut
}

// Returns none if this user can open the place for reading, and it's a regular file or a folder.
// Anything else is :not_file, and isn't opened.
pub fn refusal_to_open(place: Str) -> FsError? {
  claim if result is none {
    file_details.open_regular_file returned _
      or (file_details.open_regular_file failed io.Error { reason: :is_folder, .. }
        and (FileInfo.check_access(access: :read) returned :done or io.list_names returned _))
  }

  claim before path_of(spelled) { spelled == place }

  _ = file_details.open_regular_file(path_of(place)) catch e {
    return if e.reason is :is_folder { refusal_to_list(place) } else { e.reason }
  }

  none
}

// Opening a folder wouldn't tell, since Stet also opens one that may be written but not read.
fn refusal_to_list(folder: Str) -> FsError? {
  match FileInfo.check_access(path_of(folder), :read) {
    :done => {}
    :failed(reason) => return reason
    :unsupported => _ = io.list_names(path_of(folder)) catch e { return e.reason }
  }

  none
}

// Returns the links whose routes leave the tree and come back, each with the place that it reaches.
pub fn find_detours(tree: Tree) -> Map<Place, Place> {
  claim every link, end in result {
    places.is_within(end, tree.top)
      and leaves_tree(link: link) returned true
      and any kernel_answer(_, path) returned given { path == link and given == :place(end) }
  }

  // No link is left out unless it stays inside, or Linux doesn't bring it back.
  claim every link, entry in tree.entries {
    if entry.kind is :link(_) and not result.has(link) {
      leaves_tree(link: link) returned false
        or kernel_answer(path: link) failed _
        or any kernel_answer(_, path) returned given {
          path == link and not (given is :place(end) and places.is_within(end, tree.top))
        }
    }
  }

  var detours = Map<Place, Place>(), known = copy tree
  for link, entry in tree.entries {
    if entry.kind is not :link(_) or not leaves_tree(edit known, link) { continue }
    answer = kernel_answer(tree.top, link) catch _ { continue }  // It ends in some other error.
    if answer is :place(end) and places.is_within(end, tree.top) { detours[link] = end }
  }

  detours
}

// Whether a link's route needs a name outside the tree, other than the folders above its top.
// A folder that can't be listed may still be passed through, and may hold a link that leaves. So
// the names that the route needs there are looked up, and added to what's known.
fn leaves_tree(edit known: Tree, link: Str) -> Bool {
  while routes.resolve(known, known.top, link).unsurveyed is some(place) {
    if not places.is_within(place, known.top) { return true }
    found = entry_at(place) catch _ { return false }  // Linux can't get past it either.
    known.entries[place] = found else return false
  }

  false
}

// How writing to a file could change the tree.
pub type Overlap = in_tree | may_be_linked

// Returns none if the file that a path names, or would create, is outside the tree by all its
// names.
pub fn find_overlap(tree: Tree, path: Str) -> Overlap? {
  place = destination(path)
  if places.is_within(place, tree.top) { return :in_tree }

  // A hard link gives the file another name, and a mount can give one to a folder above it.
  file = file_details.metadata(path_of(path), follow: true)
  var identities = List<Identity>()
  if file is some(found) { identities.push(identity_of(found)) }
  for folder in places.lineage(places.parent(place)) {
    if file_details.metadata(path_of(folder), follow: false) is some(found) {
      identities.push(identity_of(found))
    }
  }

  for other, entry in tree.entries {
    if not identities.has(entry.identity) or not tree.holds(other) { continue }

    // A name that has been removed since the survey may have passed its inode number on.
    if entry_at(other)?.identity == entry.identity { return :in_tree }
  }

  has_other_names = file is some(found) and found.kind is :file and found.links > 1
  if has_other_names and not tree.unread.is_empty() { :may_be_linked } else { none }
}

// Where opening a path to write would arrive. A last link is followed even if it leads to nothing,
// since the file would be created there.
fn destination(path: Str) -> Place {
  var rest: Text = if path.contains("/") { path } else { "./{path}" }
  for _ in 0..=routes.max_links {
    (_, some(name)) = rest.cut_last('/') else panic("the path has a slash")
    if name is "" | "." | ".." { return io.real_path(path_of(rest)) }
    folder = io.real_path(path_of(rest.trim_suffix(name)))
    place = places.child(folder, name)
    some(:link(target)) = entry_at(place)?.kind else return place
    rest = if target.starts_with("/") { target } else { places.child(folder, target) }
  }

  fail io.error(path_of(path), :invalid)
}

// Checks that the kernel gives this answer for the path right now, and that each watched place is
// still as it was surveyed. Returns none if all is well.
pub fn find_doubt(tree: Tree, start: Str, path: Str, answer: Answer, watched: [Place]) -> Doubt? {
  claim if result is none {
    last kernel_answer(start, path) returned given and given == answer
  }

  claim if result is none {
    last find_change(surveyed, checked) returned none
      and identical(surveyed, tree)
      and checked == watched
  }

  claim before find_change(_, _) { kernel_answer called }

  // The kernel is asked first, so that a change made just before it answers is seen below.
  actual = kernel_answer(start, path) catch e {
    return find_change(tree, watched) else Doubt.unreadable("{e.reason}")
  }

  if find_change(tree, watched) is some(doubt) { return doubt }
  if actual == answer { none } else { :kernel_disagrees }
}

fn find_change(tree: Tree, watched: [Place]) -> Doubt? {
  claim if result is none {
    every place in watched {
      any entry_at(seen) returned now { seen == place and now == tree.entries.get(place) }
    }
  }

  for place in watched {
    now = entry_at(place) catch e { return :unreadable("{e.reason}") }
    if now != tree.entries.get(place) { return :changed(place) }
  }

  none
}

// Has the kernel resolve the whole path in one lookup, with no help from the survey.
fn kernel_answer(start: Str, path: Str) -> Answer {
  claim if succeeds {
    match result {
      :place(place) => last io.real_path returned given and given == place
      :missing => io.real_path failed io.Error { reason: :missing, .. }
      :not_folder => io.real_path failed io.Error { reason: :not_folder, .. }
      :too_many_links => io.real_path failed io.Error { reason: :invalid, .. }
    }
  }

  whole: Text = if path.starts_with("/") { path } else { places.child(start, path) }
  FileInfo.forget_causes()
  place = io.real_path(path_of(whole)) catch e {
    return match e.reason {
      :missing => :missing
      :not_folder => :not_folder
      :invalid if FileInfo.take_cause(e.reason)?.name() == "ELOOP" => :too_many_links
      else => fail e
    }
  }

  :place(place)
}

fn entry_at(place: Str) -> Entry? {
  claim if succeeds {
    last file_details.metadata(follow: false) returned seen and is_record_of(result, seen)
  }

  claim if succeeds and result is some(entry) and entry.kind is :folder {
    last creation_time(place) returned created and entry.stamp.created == created
  }

  found = try file_details.metadata(path_of(place), follow: false)
  kind: Kind = match found.kind {
    :folder => :folder
    :link => :link(system.decode_file_name(file_details.link_target(path_of(place))))
    else => :file
  }

  // A new folder often gets a removed one's inode number, so it takes a time to tell them apart.
  // Its time of last change won't do, since that moves whenever any name in it does.
  var stamp = Stamp { mode: found.mode, user: found.user, group: found.group }
  if kind is :folder { stamp.created = creation_time(place) } else { stamp.changed = found.changed }
  Entry { kind, identity: identity_of(found), stamp }
}

// Returns none if the kernel or the file system doesn't keep one.
fn creation_time(folder: Str) -> Int? {
  // Opened as the parent of some name, the folder doesn't have to be readable.
  opened = match FileInfo.open_parent(path_of(places.child(folder, "any")), :read) {
    :ok(handle) => handle
    :failed(reason) => fail io.error(path_of(folder), reason)
  }

  match FileInfo.id_of(opened) {
    :ok(identity) => identity.created
    :unsupported => none
    :failed(reason) => fail io.error(path_of(folder), reason)
  }
}

// An entry keeps each detail whose change has to withdraw a question.
spec fn is_record_of(recorded: Entry?, seen: Metadata?) -> Bool {
  found = seen else return recorded is none
  entry = recorded else return false
  (entry.kind is :folder) == (found.kind is :folder)
    and (entry.kind is :link(_)) == (found.kind is :link)
    and entry.identity.device == found.device
    and entry.identity.inode == found.inode
    and entry.stamp.mode == found.mode
    and entry.stamp.user == found.user
    and entry.stamp.group == found.group
    and (found.kind is :folder or entry.stamp.changed == found.changed)
}

pub fn identity_of(found: Metadata) -> Identity {
  Identity { device: found.device, inode: found.inode }
}

// The kernel has to get a path exactly as it's spelled, with its `..` steps and its links. A Path
// that's built in the usual way refuses both.
fn path_of(text: Str) -> Path { system.any_path(text) }
