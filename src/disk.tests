import system { FakeDisk }
import ./samples { put_link }

with Fs, Disk, FileInfo, FileControl = FakeDisk.new()

fn make_tree() {
  for name in ["home/notes", "srv/notes", "srv/app/run"] { Fs.files["/t/{name}"] = [] }
  put_link("/t/home/live", "../srv/app")
}

test "a survey records a link, and doesn't follow it" {
  make_tree()
  tree = survey("/t")
  expect tree.entries.keys().sorted().join(" ")
    == "/ /t /t/home /t/home/live /t/home/notes /t/srv /t/srv/app /t/srv/app/run /t/srv/notes"
  expect tree.entries.get("/t/home/live")?.kind == :link("../srv/app")
  expect tree.unread.is_empty()
}

test "a folder that can't be read isn't taken to be empty" {
  make_tree()
  file_details.chmod("/t/srv/app", each(0o000, 0o400, 0o100))
  tree = survey("/t")
  expect tree.unread.size == 1
  expect not tree.is_known_absent("/t/srv/app/run")
  expect tree.entries.has("/t/home/notes")
}

test "the kernel's errors are told apart" {
  make_tree()
  put_link("/t/home/loop", "loop")
  expect kernel_answer("/t/home", "live/../notes") == :place("/t/srv/notes")
  expect kernel_answer("/t/home", "/t/srv") == :place("/t/srv")
  expect kernel_answer("/t/home", "none/../notes") == :missing
  expect kernel_answer("/t/home", "notes/") == :not_folder
  expect kernel_answer("/t/home", "loop") == :too_many_links
  expect kernel_answer("/t/home", "n".repeat(5000)) fails io.Error { .. }
}

fn doubt_about(tree: Tree, answer: Answer = :place("/t/srv/notes")) -> Doubt? {
  watched = places.with_folders_above(["/t/home/live", "/t/home/absent", "/t/srv/notes"])
  find_doubt(tree, "/t/home", "live/../notes", answer, watched)
}

test "only the kernel's own answer is confirmed" {
  make_tree()
  tree = survey("/t")
  expect doubt_about(tree) is none
  expect doubt_about(tree, :place("/t/home/notes")) == :kernel_disagrees
  expect doubt_about(tree, :missing) == :kernel_disagrees

  Disk.real_path.answer_next(:failed(:other))
  expect doubt_about(tree) is some(:unreadable(_))
}

test "a change to a watched place is noticed, even if the answer is the same" {
  make_tree()
  tree = survey("/t")
  place = each("/t/home/live", "/t/home/absent", "/t/srv/notes")
  if place == "/t/home/live" { put_link(place, "/t/srv/app") } else { io.save(path_of(place), "") }
  expect doubt_about(tree) == :changed(place)
}

type Change = mode | owner | group | replaced | removed

// A folder is the telling case, since a file's time moves with any of these.
test "each kind of change is noticed by itself, in a file or in any folder above one" {
  make_tree()
  tree = survey("/t")
  place = each("/t", "/t/srv", "/t/srv/notes")
  path = path_of(place)
  match each(Change.all) {
    :mode => file_details.chmod(path, 0o751)
    :owner => file_details.chown(path, user: 1000, group: none)
    :group => file_details.chown(path, user: none, group: 1000)
    :replaced => {
      io.rename(path, "/old")
      Fs.files["/t/srv/notes"] = []  // This makes the folders on the way too.
    }
    :removed => io.remove_tree(path)
  }

  expect doubt_about(tree) == :changed(place)
}

test "a file that's edited in place has changed" {
  make_tree()
  tree = survey("/t")
  Fs.time += 1
  io.append_lines("/t/srv/notes", "more\n")
  expect doubt_about(tree) == :changed("/t/srv/notes")
}

test "a watched place that can't be examined isn't taken to be unchanged" {
  make_tree()
  tree = survey("/t")
  Fs.denied = [each("/t/home/absent", "/t/home/live")]
  expect doubt_about(tree) is some(:unreadable(_))
}

test "a change elsewhere is no reason for doubt" {
  make_tree()
  tree = survey("/t")
  io.save("/t/home/unrelated", "")
  expect doubt_about(tree) is none
}

test "a folder whose time of creation can't be read isn't taken to be unchanged" {
  make_tree()
  tree = survey("/t")
  FileInfo.id_of.answer_next(:failed(:other))
  expect doubt_about(tree) is some(:unreadable(_))
}

test "a question's answer has to open, though a path can be confirmed to lead there anyway" {
  make_tree()
  (path, place, mode) = each(
    ("live/run", "/t/srv/app/run", 0o333),
    ("live", "/t/srv/app", 0o111),
    ("live", "/t/srv/app", 0o333),
  )
  puzzle = samples.puzzle("/t/home", path, survey("/t"))
  expect puzzle.truth == :place(place)
  expect find_doubt_in_puzzle(survey("/t"), puzzle, [place]) is none

  file_details.chmod(path_of(place), mode)
  tree = survey("/t")
  expect find_doubt(tree, "/t/home", path, :place(place), [place]) is none
  expect find_doubt_in_puzzle(tree, puzzle, [place]) == :unreadable("access is denied")
}

test "a folder is listed if the system can't say whether it may be read" {
  make_tree()
  (mode, refusal) = each((0o444, none), (0o333, some(FsError.denied)))
  file_details.chmod("/t/srv/app", mode)
  FileInfo.check_access.answer_next(:unsupported)
  expect refusal_to_open("/t/srv/app") == refusal
}

fn make_class() {
  make_tree()
  Fs.files["/class/ana"] = []
  put_link("/class/door", "../t/srv/app")
  put_link("/class/dangling", "/t/new")
  put_link("/class/chain", "dangling")
  put_link("/class/ben", "../here/ben")
  put_link("/t/out", "/class")
  file_details.make_hard_link("/t/srv/notes", "/class/hard")
}

test "a file that is or would be in the tree is found, by any route or name" {
  make_class()
  path = each(
    "/t",
    "/t/new",
    "../t/srv/notes",
    "/class/door/./new",
    "/class/door/../new",
    "/class/dangling",
    "/class/chain",
    "/class/hard",
    "/t/out/door/",
  )
  expect find_overlap(survey("/t"), path) == :in_tree
}

test "a file outside the tree is no overlap, even if its path passes through" {
  make_class()
  path = each("new", "/t2", "/class/ana", "/class/ben", "/t/../new", "/t/out/ana")
  expect find_overlap(survey("/t"), path) is none
}

test "a path that can't be followed isn't taken to be outside the tree" {
  make_class()
  put_link("/class/loop", "loop")
  path = each("/class/loop", "/none/../t/new", "/class/ana/new", "/class/dangling/")
  expect find_overlap(survey("/t"), path) fails io.Error { .. }
}

test "a hard link may be hidden in a folder that can't be listed" {
  make_class()
  file_details.chmod("/t/srv", 0o111)
  expect find_overlap(survey("/t"), "/class/hard") == :may_be_linked
  expect find_overlap(survey("/t"), "/class/ana") is none
}

test "a folder with a second name, as a mount gives it, is known by its identity" {
  make_class()
  var tree = survey("/class")
  tree.top = "/class/."
  tree.entries["/class/."] = tree.entry("/class")
  expect find_overlap(tree, "/class/new") == :in_tree
}

test "a name that has left the tree since the survey doesn't count" {
  make_class()
  tree = survey("/t")
  io.remove("/t/srv/notes")
  expect find_overlap(tree, "/class/hard") is none
}
