import random
import ./candidates
import ./routes
import ./samples
import ./trees { Tree }

// Drills a student who reads each path under the first of their mistakes that changes its answer,
// until they've answered `learns_after` questions.
fn drill(held: [Mistake], seed: Int, count: Int, learns_after: Int = 99) -> List<Response> {
  drill_after([], samples.classroom(), held, seed, count, learns_after)
}

fn drill_after(
  saved: [Response],
  tree: Tree,
  held: [Mistake],
  seed: Int,
  count: Int,
  learns_after: Int = 99,
) -> List<Response> {
  var rng = random.new(seed), history = List<Response>()
  var pool = candidates.find_puzzles(tree, edit rng)
  for asked in 0..count {
    puzzle = pool.swap_remove(pick(pool, saved, history) else panic("the pool ran out"))
    readings =
      held.filter_map(mistake => routes.resolve(tree, puzzle.start, puzzle.path, mistake).answer)
    wrong = readings.first_where(reading => reading != puzzle.truth and asked < learns_after)
    history.push(Response { puzzle, answer: wrong else puzzle.truth })
  }

  history
}

test "ten questions find a student's mistake, and no other" {
  mistake = each(Mistake.all)
  [finding] = diagnosis.findings(drill([mistake], each(0..3), 10)) else panic("not one finding")
  expect finding.mistake == mistake and finding.standing == :likely
}

test "one mistake doesn't hide a second" {
  (first, second) = (each(Mistake.all), each(Mistake.all))

  // Whoever stops at the first link never gets as far as the second.
  if first == :stops_at_link and second == :follows_one_link { return }
  found = diagnosis.findings(drill([first, second], each(0..6), 24)).map(finding => finding.mistake)
  expect Set.of(found) == Set.of([first, second])
}

test "a student who is always right is tested on every mistake" {
  history = drill([], each(0..3), Mistake.all.size)
  for mistake in Mistake.all { expect history.any(past => past.puzzle.reveals(mistake)) }
}

test "a first wrong answer is followed up at once, until the student has it right" {
  mistake = each(Mistake.all)
  untaught = drill([mistake], 0, 10)
  slip = untaught.find_where(past => not past.is_right()) else panic("no slip")

  // Each mistake that predicted the slip takes two right answers, with perhaps a break between.
  suspects = untaught[slip].blamed()
  history = drill([mistake], 0, slip + 1 + 3 * suspects.size, learns_after: slip + 1)
  expect suspects.any(suspect => history[slip + 1].puzzle.isolates(suspect))

  findings = diagnosis.findings(history)
  expect findings.map(finding => finding.mistake) == suspects
  expect findings.all(finding => finding.standing == :overcome)
}

test "after an answer that two mistakes predict, the next question tells them apart" {
  var rng = random.new(each(0..3))
  tree = samples.classroom()
  pool = candidates.find_puzzles(tree, edit rng)
  puzzle = samples.puzzle("/t/home/app", "../live/../notes", tree)
  next = pool[pick(pool, [], [Response { puzzle, answer: :missing }]) else panic("no pick")]
  expect next.answer_under(:target_from_working_folder)
    != next.answer_under(:target_from_inside_link)
}

test "a likely mistake gets two questions running, and then the drill turns to something else" {
  mistake = Mistake.cancels_parent
  history = drill([mistake], each(0..3), 16)
  first = history.find_where(past => not past.is_right()) else panic("no slip")
  turns =
    history[first..].map(past => if past.puzzle.reveals(mistake) { "x" } else { "-" }).join("")
  expect turns.starts_with("xx-xx-xx-")
}

test "most of a drill's paths lead somewhere" {
  expect drill([], each(0..3), 12).count(past => past.puzzle.truth is :place(_)) > 6
}

test "a puzzle that's put off is picked only when no other is left" {
  var rng = random.new(0)
  pool = candidates.find_puzzles(samples.classroom(), edit rng)
  var put_off = Set.of(pool.map(puzzle => puzzle.id()))
  expect pick(pool, [], [], put_off) == pick(pool, [], [])

  other = each(0..3)
  _ = put_off.swap_remove(pool[other].id())
  expect pick(pool, [], [], put_off) == other
}

expect pick([], [], []) is none

fn repeats(saved: [Response], today: [Response]) -> List<Puzzle> {
  today.map(now => now.puzzle).filter(puzzle => saved.any(past => past.puzzle == puzzle))
}

test "a drill goes on from the saved answers just as one long drill would" {
  (held, split) = (each(Mistake.all), each(1, 4))
  long = drill([held], 0, 8)
  var rng = random.new(0)
  var pool = candidates.find_puzzles(samples.classroom(), edit rng)
  for past in long[..split] {
    _ = pool.swap_remove(pool.find(past.puzzle) else panic("not there"))
  }

  // The saved questions are back in the pool, as they are in a new drill.
  pool += long[..split].map(past => past.puzzle)
  expect pool[pick(pool, long[..split], []) else panic("no pick")] == long[split].puzzle
}

fn answered_rightly(tree: Tree, is_wanted: fn(Puzzle) -> Bool) -> List<Response> {
  var rng = random.new(0)
  candidates.find_puzzles(tree, edit rng)
    .filter(is_wanted)
    .map(puzzle => Response { puzzle, answer: puzzle.truth })
}

test "a mistake whose questions are all saved is tested once more, and no other is repeated" {
  tree = samples.classroom()
  scarce = Mistake.follows_one_link
  saved = answered_rightly(tree, puzzle => puzzle.reveals(scarce))
  today = drill_after(saved, tree, [], 0, 7 * saved.size + 21)
  expect saved.size > 1
  expect repeats(saved, today).map(puzzle => puzzle.reveals(scarce)) == [true]
}

test "a mistake is followed up with saved questions, so that it can be found to be corrected" {
  tree = samples.classroom()
  scarce = Mistake.follows_one_link
  saved = answered_rightly(tree, puzzle => puzzle.reveals(scarce))
    .map(past => Response { ..past, answer: past.puzzle.answer_under(scarce) })
  today = drill_after(saved, tree, [], 0, 10)
  expect diagnosis.findings(saved).map(found => found.standing) == [:likely]
  expect diagnosis.findings(saved + today).map(found => found.standing) == [:overcome]
  expect repeats(saved, today).size == 2
}

test "a drill goes on with saved questions once the new ones have run out, and not before" {
  tree = samples.tree_of(["a", "b", "c"])
  all = answered_rightly(tree, _ => true)
  saved = all.first_items(each(1, 5, all.size))
  today = drill_after(saved, tree, [], 0, all.size)
  expect repeats(saved, today[..all.size - saved.size]).is_empty()
  expect repeats(saved, today).size == saved.size
}

test "a saved question tests a mistake whose new ones are all put off" {
  tree = samples.tree_of(["a", "b", "one -> a", "two -> b"])
  pool = ["one", "two", "a/", "b/"].filter_map(path => Puzzle.of(tree, "/t", path))
  saved = [pool[0], pool[2]].map(puzzle => Response { puzzle, answer: puzzle.truth })
  today = [Response { puzzle: pool[2], answer: pool[2].truth }]
  expect pick(pool, saved, today) == 1
  expect pick(pool, saved, today, Set.of([pool[1].id()])) == 0
}

// Answers that leave some mistakes likely and some possible, in a tree with every sort of link.
fn record_with_slips(edit rng: random.Rng) -> List<Response> {
  held = rng.sample(Mistake.all, 1 + rng.below(2))
  var saved = drill(held, rng.below(100), 10)
  for puzzle in candidates.find_puzzles(samples.classroom(), edit rng).first_items(rng.below(4)) {
    saved.push(Response { puzzle, answer: puzzle.misreadings[0].answer })
  }

  saved
}

test "no three questions running ignore all of a student's mistakes that could be asked about" (
  seed: u16,
) {
  var rng = random.new(seed)
  saved = record_with_slips(edit rng)
  var pool = candidates.find_puzzles(samples.random_tree(edit rng), edit rng)

  // The questions on some mistakes keep changing, or else all the questions do.
  restless = rng.sample(Mistake.all, [0, 1, 2, Mistake.all.size][rng.below(4)])
  changing = pool.filter(puzzle => restless.any(mistake => puzzle.reveals(mistake)))
  put_off = Set.of(changing.map(puzzle => puzzle.id()))

  var today = List<Response>()
  while today.size < 9 and pick(pool, saved, today, put_off) is some(at) {
    history = saved + today
    calm = pool.filter(puzzle => not put_off.has(puzzle.id()))
    on_offer = if calm.is_empty() { pool } else { calm }
    open = diagnosis.findings(history)
      .filter(found => found.standing != :overcome)
      .map(found => found.mistake)
      .filter(mistake => on_offer.any(puzzle => puzzle.reveals(mistake)))

    puzzle = pool.swap_remove(at)
    latest = history.last_items(2).map(past => past.puzzle) + [puzzle]

    // Two questions on a likely mistake bring a turn on something else, even if they were its last.
    likely = diagnosis.findings(history).filter(found => found.standing == :likely)
    is_turn = latest[..2].all(asked => likely.any(found => asked.reveals(found.mistake)))
    if today.size >= 2 and not open.is_empty() and not is_turn {
      expect latest.any(asked => open.any(mistake => asked.reveals(mistake)))
    }

    today.push(Response {
      puzzle,
      answer: puzzle.answer_under(Mistake.all[rng.below(Mistake.all.size)]),
    })
  }
}

test "five drills find all three of a student's mistakes" {
  (first, second, third) = (each(Mistake.all), each(Mistake.all), each(Mistake.all))
  if not (Int(first) < Int(second) < Int(third)) { return }
  held: List<Mistake> = [first, second, third]

  // Whoever stops at the first link never gets as far as the second.
  if held.has(:stops_at_link) and held.has(:follows_one_link) { return }
  var saved = List<Response>()
  for seed in 1..=5 {
    saved += drill_after(saved, samples.classroom(), held, seed, 10)
  }

  found = diagnosis.findings(saved).filter(finding => finding.standing != :overcome)
  expect held.filter(mistake => not found.any(finding => finding.mistake == mistake)) == []
}
