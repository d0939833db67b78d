import system
import ./trees { Entry, Identity, Kind }
import ./samples

fn last_action(path: Str) -> Text {
  action(routes.resolve(samples.classroom(), "/t/home", path).steps.last() else panic("no steps"))
}

// A route that fails ends by saying where, and why.
test last_action {
  "gone/.." => "fails, since there's no /t/home/nowhere"
  "memo/"   => "fails, since /t/srv/notes isn't a folder"
  "loop"    => "is /t/home/loop again, so the links go round in a circle"
}

expect last_action("live/../../home/".repeat(41)) == "fails, since Linux follows at most 40 links"

expect doubt(:changed("/t/a\nb")) == `$'/t/a\nb' has changed`

// A choice is dropped if another has its words, so a clash here would lose a mistake's answer.
test "different answers have different words, however odd the names" {
  pieces: List<Text> = [
    "",
    "a",
    " ",
    " itself",
    "'",
    "\"",
    "$",
    `\`,
    "n",
    "\n",
    "\u{e9}",
    "e\u{301}",
  ]
  endings = pieces + [`\xff`, system.decode_file_name([0xff]), "\u{fffd}", "\u{200b}"]
  var tree = samples.tree_of([]), answers: List<Answer> = [:missing, :not_folder, :too_many_links]
  kind = each(Kind.folder, Kind.file, Kind.link("a"))
  for start in pieces {
    for ending in endings {
      place = "/t/x{start}{ending}"
      tree.entries[place] = Entry { kind, identity: Identity { device: 1, inode: 1 } }
      answers.push_unique(:place(place))
    }
  }

  expect Set.of(answers.map(given => answer(tree, given))).size == answers.size
}
