import random
import ./candidates
import ./routes
import ./samples

// Drills a student who reads each path under the first of their mistakes that changes its answer,
// until they've answered `learns_after` questions.
fn drill(held: [Mistake], seed: Int, count: Int, learns_after: Int = 99) -> List<Response> {
  tree = samples.classroom()
  var rng = random.new(seed), history = List<Response>()
  var pool = candidates.find_puzzles(tree, edit rng)
  for asked in 0..count {
    puzzle = pool.swap_remove(pick(pool, history) else panic("the pool ran out"))
    readings =
      held.filter_map(mistake => routes.resolve(tree, puzzle.start, puzzle.path, mistake).answer)
    wrong = readings.first_where(reading => reading != puzzle.truth and asked < learns_after)
    history.push(Response { puzzle, answer: wrong else puzzle.truth })
  }

  history
}

test "ten questions find a student's mistake, and no other" {
  mistake = each(Mistake.all)
  [finding] = diagnosis.findings(drill([mistake], each(0..3), 10)) else panic("not one finding")
  expect finding.mistake == mistake and finding.standing == :likely
}

test "one mistake doesn't hide a second" {
  (first, second) = (each(Mistake.all), each(Mistake.all))

  // Whoever stops at the first link never gets as far as the second.
  if first == :stops_at_link and second == :follows_one_link { return }
  found = diagnosis.findings(drill([first, second], each(0..6), 24)).map(finding => finding.mistake)
  expect Set.of(found) == Set.of([first, second])
}

test "a student who is always right is tested on every mistake" {
  history = drill([], each(0..3), Mistake.all.size)
  for mistake in Mistake.all { expect history.any(past => past.puzzle.reveals(mistake)) }
}

test "a first wrong answer is followed up at once, until the student has it right" {
  mistake = each(Mistake.all)
  untaught = drill([mistake], 0, 10)
  slip = untaught.find_where(past => not past.is_right()) else panic("no slip")

  // Each mistake that predicted the slip takes two right answers, with perhaps a break between.
  suspects = untaught[slip].blamed()
  history = drill([mistake], 0, slip + 1 + 3 * suspects.size, learns_after: slip + 1)
  expect suspects.any(suspect => history[slip + 1].puzzle.isolates(suspect))

  findings = diagnosis.findings(history)
  expect findings.map(finding => finding.mistake) == suspects
  expect findings.all(finding => finding.standing == :overcome)
}

test "after an answer that two mistakes predict, the next question tells them apart" {
  var rng = random.new(each(0..3))
  tree = samples.classroom()
  pool = candidates.find_puzzles(tree, edit rng)
  puzzle = Puzzle.of(tree, "/t/home/app", "../live/../notes") else panic("no puzzle")
  next = pool[pick(pool, [Response { puzzle, answer: :missing }]) else panic("no pick")]
  expect next.answer_under(:target_from_working_folder)
    != next.answer_under(:target_from_inside_link)
}

test "a likely mistake gets two questions running, and then the drill turns to something else" {
  mistake = Mistake.cancels_parent
  history = drill([mistake], each(0..3), 16)
  first = history.find_where(past => not past.is_right()) else panic("no slip")
  turns =
    history[first..].map(past => if past.puzzle.reveals(mistake) { "x" } else { "-" }).join("")
  expect turns.starts_with("xx-xx-xx-")
}

test "most of a drill's paths lead somewhere" {
  expect drill([], each(0..3), 12).count(past => past.puzzle.truth is :place(_)) > 6
}

test "a puzzle that's put off is picked only when no other is left" {
  var rng = random.new(0)
  pool = candidates.find_puzzles(samples.classroom(), edit rng)
  var put_off = Set.of(pool.map(puzzle => (puzzle.start, puzzle.path)))
  expect pick(pool, [], put_off) == pick(pool, [])

  other = each(0..3)
  _ = put_off.swap_remove((pool[other].start, pool[other].path))
  expect pick(pool, [], put_off) == other
}

expect pick([], []) is none
