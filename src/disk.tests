import system { FakeDisk }
import ./samples { put_link }

with Fs, Disk, FileInfo, FileControl = FakeDisk.new()

fn make_tree() {
  for name in ["home/notes", "srv/notes", "srv/app/run"] { Fs.files["/t/{name}"] = [] }
  put_link("/t/home/live", "../srv/app")
}

test "a survey records a link, and doesn't follow it" {
  make_tree()
  tree = survey("/t")
  expect tree.entries.keys().sorted().join(" ")
    == "/ /t /t/home /t/home/live /t/home/notes /t/srv /t/srv/app /t/srv/app/run /t/srv/notes"
  expect tree.entries.get("/t/home/live")?.kind == :link("../srv/app")
  expect tree.unread.is_empty()
}

test "a folder that can't be read isn't taken to be empty" {
  make_tree()
  file_details.chmod("/t/srv/app", each(0o000, 0o400, 0o100))
  tree = survey("/t")
  expect tree.unread.size == 1
  expect not tree.is_known_absent("/t/srv/app/run")
  expect tree.entries.has("/t/home/notes")
}
