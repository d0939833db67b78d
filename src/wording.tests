import ./samples

fn last_action(path: Str) -> Text {
  action(routes.resolve(samples.classroom(), "/t/home", path).steps.last() else panic("no steps"))
}

// A route that fails ends by saying where, and why.
test last_action {
  "gone/.." => "fails, since there's no /t/home/nowhere"
  "memo/"   => "fails, since /t/srv/notes isn't a folder"
  "loop"    => "is /t/home/loop again, so the links go round in a circle"
}

expect last_action("live/../../home/".repeat(41)) == "fails, since Linux follows at most 40 links"
