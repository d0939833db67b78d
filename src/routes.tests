import random { Rng }
import ./candidates
import ./mistakes { Mistake }
import ./samples

fn from_home(path: Str) -> Answer? { resolve(samples.classroom(), "/t/home", path).answer }

test from_home {
  "notes"                => :place("/t/home/notes")
  ".//app/"              => :place("/t/home/app")
  "live/run"             => :place("/t/srv/app/run")
  "live/../notes"        => :place("/t/srv/notes")
  "memo"                 => :place("/t/srv/notes")
  "start"                => :place("/t/srv/app/run")
  "../../../t/srv"       => :place("/t/srv")
  "//t/./srv"            => :place("/t/srv")
  "gone"                 => :missing
  "nothing/../notes"     => :missing
  "notes/../app"         => :not_folder
  "notes/."              => :not_folder
  "memo/"                => :not_folder
  "loop"                 => :too_many_links
  "live/../../home/live" => :place("/t/srv/app")
  "../.."                => none
  "/etc/passwd"          => none
  "/tt"                  => none
}

test "forty links are followed, and no more" {
  var lines: List<Text> = ["0"]
  for number in 1..=41 { lines.push("{number} -> {number - 1}") }
  tree = samples.tree_of(lines.map(line => line[..]))

  expect resolve(tree, "/t", "40").answer == :place("/t/0")
  expect resolve(tree, "/t", "41").answer == :too_many_links
}

test "the limit counts links that come one after another too" {
  tree = samples.tree_of(["here -> ."])
  expect resolve(tree, "/t", "here/".repeat(40)).answer == :place("/t")
  expect resolve(tree, "/t", "here/".repeat(41)).answer == :too_many_links
}

test "a route has a step for each name, with a link's target one level deeper" {
  steps = resolve(samples.classroom(), "/t/home", "live/..").steps
  expect steps.map(step => "{step.depth} {step.word} {step.place}").join(", ")
    == "0 live /t/home/live, 1 .. /t, 1 srv /t/srv, 1 app /t/srv/app, 0 .. /t/srv"
}

fn misread(mistake: Mistake, start: Str, path: Str) -> Answer? {
  resolve(samples.classroom(), start, path, mistake).answer
}

// Each mistake has a path that it gets wrong, and then one that it gets right.
test misread {
  :cancels_parent, "/t/home", "live/../notes"             => :place("/t/home/notes")
  :cancels_parent, "/t/home", "live/./../notes"           => :place("/t/home/notes")
  :cancels_parent, "/t/home", "gone/../notes"             => :place("/t/home/notes")
  :cancels_parent, "/t/home", "live/../latest"            => :missing
  :cancels_parent, "/t/home/app", "../../home/live/run"   => :place("/t/srv/app/run")
  :target_from_working_folder, "/t/home", "../srv/latest" => :place("/t/home/app/run")
  :target_from_working_folder, "/t", "home/memo"          => :place("/t/srv/notes")
  :target_from_inside_link, "/t/home", "live"             => :missing
  :target_from_inside_link, "/t/srv", "latest"            => :place("/t/srv/app/run")
  :absolute_as_relative, "/t/home", "memo"                => :missing
  :absolute_as_relative, "/t/home", "/t/srv/latest"       => :place("/t/srv/app/run")
  :stops_at_link, "/t/home", "start"                      => :place("/t/home/start")
  :stops_at_link, "/t/home", "live/"                      => :place("/t/srv/app")
  :follows_one_link, "/t/home", "start"                   => :place("/t/srv/latest")
  :follows_one_link, "/t/home", "live/../latest"          => :place("/t/srv/app/run")
  :file_as_folder, "/t/home", "memo/../app"               => :place("/t/srv/app")
  :file_as_folder, "/t/home", "notes/"                    => :place("/t/home/notes")
  :file_as_folder, "/t/home", "notes/app"                 => :not_folder
}

test "a student who counts the link as a folder lands one level too deep" {
  tree = samples.tree_of(["data", "app/data", "app/link -> {each("../data", "./../data")}"])
  expect resolve(tree, "/t", "app/link", :target_from_inside_link).answer == :place("/t/app/data")
}

test "no mistake changes a path through plain folders" {
  expect misread(each(Mistake.all), "/t/home", "app/../../srv/notes") == :place("/t/srv/notes")
}

// Doubles some slashes, and puts ./ before a relative path up to twice.
fn respelled(path: Str, edit rng: Rng) -> Text {
  spread = path.replace("/", "/".repeat(1 + rng.below(2)))
  if path.starts_with("/") { spread } else { "./".repeat(rng.below(3)) + spread }
}

test "no reading depends on how a path or a target is spelled" (seed: u16) {
  var rng = random.new(seed)
  tree = samples.random_tree(edit rng)
  var twin = copy tree
  for place, entry in tree.entries {
    if entry.kind is :link(target) {
      twin.entries[place] = trees.Entry { ..entry, kind: :link(respelled(target, edit rng)) }
    }
  }

  for puzzle in candidates.find_puzzles(tree, edit rng).first_items(30) {
    path = respelled(puzzle.path, edit rng)
    expect resolve(twin, puzzle.start, path).answer == puzzle.truth
    for mistake in Mistake.all {
      expect resolve(twin, puzzle.start, path, mistake).answer == puzzle.answer_under(mistake)
    }
  }
}
