import system
import ./trees { Entry, Identity, Kind }
import ./samples

fn last_action(path: Str, style: Style = :whole) -> Text {
  tree = samples.classroom()
  action(tree, routes.resolve(tree, "/t/home", path).steps.last() else panic("no steps"), style)
}

// A route that fails ends by saying where, and why.
test last_action {
  "gone/.." => "fails, since there's no /t/home/nowhere"
  "memo/"   => "fails, since /t/srv/notes isn't a folder"
  "loop"    => "is /t/home/loop again, so the links go round in a circle"
}

expect last_action("live/../../home/".repeat(41)) == "fails, since Linux follows at most 40 links"

expect last_action("loop", short) == "is …/home/loop again, so the links go round in a circle"

fn short_place(given: Str) -> Text { place(Tree { top: "/home/o'kim/practice" }, given, short) }

// Only the names that are kept decide the quotes.
test short_place {
  "/home/o'kim/practice/srv/releases/notes" => "…/releases/notes"
  "/home/o'kim/practice/etc"                => "…/practice/etc"
  "/home/o'kim/practice"                    => "…/practice"
  "/home/o'kim"                             => `'/home/o'\''kim'`
  "/home/o'kim/practice/my notes/week 1"    => "…/'my notes/week 1'"
  "/home/o'kim/practice/a/\u{1b}[2J"        => `…/$'a/\x1b[2J'`
  "/home/o'kim/practice/…/a"                => `…/$'\xe2\x80\xa6/a'`
}

expect doubt(:changed("/t/a\nb")) == `$'/t/a\nb' has changed`

// A choice is dropped if another has its words, so a clash here would lose a mistake's answer.
test "different answers have different words, however odd the names" {
  pieces: List<Text> = [
    "",
    "a",
    " ",
    " itself",
    "'",
    "\"",
    "$",
    `\`,
    "n",
    "\n",
    "\u{e9}",
    "e\u{301}",
  ]
  endings = pieces + [`\xff`, system.decode_file_name([0xff]), "\u{fffd}", "\u{200b}"]
  var tree = samples.tree_of([]), answers: List<Answer> = [:missing, :not_folder, :too_many_links]
  kind = each(Kind.folder, Kind.file, Kind.link("a"))
  for start in pieces {
    for ending in endings {
      place = "/t/x{start}{ending}"
      tree.entries[place] = Entry { kind, identity: Identity { device: 1, inode: 1 } }
      answers.push_unique(:place(place))
    }
  }

  style = each(Style.whole, Style.last_names(1))
  expect Set.of(answers.map(given => answer(tree, given, style))).size == answers.size
}
