import ./samples

test "a name is known to be absent only from a folder that was listed" {
  var tree = samples.tree_of(["open/file", "locked/"])
  _ = tree.listings.swap_remove("/t/locked")
  tree.unread["/t/open/odd"] = "the disk failed"

  expect tree.is_known_absent("/t/open/other")
  expect not tree.is_known_absent(each("/t/open/file", "/t/open/odd", "/t/locked/other", "/etc"))
}

test "only a folder has names in it" {
  tree = samples.classroom()
  expect tree.names_in("/t/srv").join(" ") == "notes app latest"
  expect tree.names_in("/t/home/live").is_empty()
  expect tree.is_folder("/t/srv") and not tree.is_folder("/t/home/live")
}

test "two names are one file only if they have the same inode on the same device" {
  var tree = samples.tree_of(["file", "twin = file", "other"])
  inode = tree.entry("/t/file").identity.inode
  tree.entries["/t/mounted"] = Entry { kind: :file, identity: Identity { device: 2, inode } }

  expect tree.is_one_file("/t/file", "/t/twin")
  expect not tree.is_one_file("/t/file", each("/t/other", "/t/mounted", "/t/absent"))
}

test "a name that came and went shows in its folder's time" {
  earlier = samples.tree_of(["a"])
  var later = copy earlier
  expect later.has_kept_its_names(earlier)
  later.folder_times["/t"] = FileTime.from_seconds(1)
  expect not later.has_kept_its_names(earlier)
  expect not samples.tree_of(["b"]).has_kept_its_names(earlier)
}

test "a place has changed if it's new, gone or different" {
  earlier = samples.tree_of(["same", "link -> one", "gone"])
  later = samples.tree_of(["same", "link -> two", "new"])
  expect later.changes_since(earlier) == Set.of(["/t/link", "/t/gone", "/t/new"])
}
