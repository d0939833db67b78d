import ./samples

fn from_home(path: Str) -> Answer? { resolve(samples.classroom(), "/t/home", path).answer }

test from_home {
  "notes"                => :place("/t/home/notes")
  ".//app/"              => :place("/t/home/app")
  "live/run"             => :place("/t/srv/app/run")
  "live/../notes"        => :place("/t/srv/notes")
  "memo"                 => :place("/t/srv/notes")
  "start"                => :place("/t/srv/app/run")
  "../../../t/srv"       => :place("/t/srv")
  "//t/./srv"            => :place("/t/srv")
  "gone"                 => :missing
  "nothing/../notes"     => :missing
  "notes/../app"         => :not_folder
  "notes/."              => :not_folder
  "memo/"                => :not_folder
  "loop"                 => :too_many_links
  "live/../../home/live" => :place("/t/srv/app")
  "../.."                => none
  "/etc/passwd"          => none
  "/tt"                  => none
}

test "forty links are followed, and no more" {
  var lines: List<Text> = ["0"]
  for number in 1..=41 { lines.push("{number} -> {number - 1}") }
  tree = samples.tree_of(lines.map(line => line[..]))

  expect resolve(tree, "/t", "40").answer == :place("/t/0")
  expect resolve(tree, "/t", "41").answer == :too_many_links
}

test "the limit counts links that come one after another too" {
  tree = samples.tree_of(["here -> ."])
  expect resolve(tree, "/t", "here/".repeat(40)).answer == :place("/t")
  expect resolve(tree, "/t", "here/".repeat(41)).answer == :too_many_links
}

test "a route has a step for each name, with a link's target one level deeper" {
  steps = resolve(samples.classroom(), "/t/home", "live/..").steps
  expect steps.map(step => "{step.depth} {step.word} {step.place}").join(", ")
    == "0 live /t/home/live, 1 .. /t, 1 srv /t/srv, 1 app /t/srv/app, 0 .. /t/srv"
}
