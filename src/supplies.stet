// Keeps a drill supplied with questions, from a tree that may change at any time.
import random { Rng }
import tasks
import ./candidates
import ./diagnosis { Response }
import ./disk
import ./places { Place }
import ./planning
import ./puzzles { Puzzle, PuzzleId }
import ./questions { Question }
import ./trees { Tree }

pub data KeepsChanging {}

const longest_search = 10s
const time_between_surveys = 200ms

// A tree that's being restored can look still, and have no questions, between two of the steps.
const time_to_settle = 3s

pub type Supply {
  pub readonly tree: Tree,  // the latest survey
  sample: List<Puzzle>,     // the questions that were drawn from the tree
  pool: List<Puzzle>,       // those that are neither used nor passed over
  rng: Rng,
  pub readonly used: Set<PuzzleId> = Set(),  // so that no new survey brings back an old question
  is_stale: Bool = false,                    // whether a change has been noticed since the survey
  last_changes: Set<Place> = Set(),          // what the latest survey found to have changed
  put_off: Set<PuzzleId> = Set(),            // the questions that would probably be withdrawn
}
  // No question is left over from an earlier survey.
  claim every puzzle in @sample { puzzle.is_about(@tree) }
  claim every puzzle in @pool { puzzle.is_about(@tree) }
  claim every puzzle in @pool { not @used.has(puzzle.id()) }
  claim puzzles.are_distinct(@sample)
  claim puzzles.are_distinct(@pool)

pub fn Supply.new(take tree: Tree, take rng: Rng) -> Supply {
  sample = candidates.find_puzzles(tree, edit rng)
  Supply { tree, pool: sample, sample, rng }
}

// After this, the next search begins with a new survey.
pub fn Supply.note_change(edit self) { @is_stale = true }

// Searches for a question, and surveys the tree again for as long as changes spoil that. A search
// ends in one of three ways:
// - It returns a question that the disk has just confirmed.
// - It returns none, once a new survey has no question and the tree has settled.
// - It fails with KeepsChanging, if neither has happened within `longest_search`.
pub fn Supply.next_question(
  edit self,
  saved: [Response],
  today: [Response],
  began: MonotonicTime,
) -> Question? {
  // However busy the tree is, it can't keep this search going by bringing new surveys.
  claim before disk.survey(_) {
    disk.survey.calls.size == 0 or (last Clock.monotonic returned now and now - began < 10s)
  }

  // The questions have run out only if neither a new survey nor a check after it found a change.
  claim if succeeds and result is none {
    last Supply.survey_again returned :still and @pool.is_empty() and not @is_stale
  }

  claim before planning.pick(_, earlier, latest, _) { earlier == saved and latest == today }
  claim if succeeds and result is some(question) { question.puzzle.is_about(@tree) }
  claim if succeeds and result is some(question) {
    questions.are_distinct(@tree, question.choices)
      and questions.are_labeled(@tree, question.choices, :whole)
      and question.has_right_choice()
  }

  claim if succeeds and result is some(question) and question.puzzle.truth is :place(place) {
    last disk.refusal_to_open(place) returned none
  }

  claim every asked in old @used { @used.has(asked) }
  claim if succeeds and result is some(question) {
    not (old @used).has(question.puzzle.id()) and @used.has(question.puzzle.id())
  }

  // A question is used up only by being shown.
  claim every asked in @used {
    (old @used).has(asked)
      or (succeeds and result is some(question) and asked == question.puzzle.id())
  }

  if @search_until_stale(saved, today) is some(question) { return question }

  // Even if no change has been seen, the old survey may have been made in the middle of one.
  if not @is_stale { _ = tasks.sleep(time_between_surveys) }
  var now = Clock.monotonic(), settled_at = began
  loop {
    activity = @survey_again()
    if @search_whole_pool(saved, today) is some(question) { return question }
    if activity is :changing or @is_stale {
      settled_at = Clock.monotonic() + time_to_settle
    } else if now >= settled_at {
      return none
    }

    _ = tasks.sleep(time_between_surveys)
    now = Clock.monotonic()
    if now - began >= longest_search { fail KeepsChanging {} }
  }
}

// A survey from before this search is trusted only until the first sign of a change.
fn Supply.search_until_stale(edit self, saved: [Response], today: [Response]) -> Question? {
  claim disk.survey never called and Clock.monotonic never called
  claim if result is none { identical(@used, old @used) }
  claim if result is some(question) { @has_handed_out(question, old @used) }

  while not @is_stale and not @pool.is_empty() {
    if @try_best(saved, today) is some(question) { return question }
  }

  none
}

// Another survey might be no better than a new one, so this makes do with what hasn't changed.
fn Supply.search_whole_pool(edit self, saved: [Response], today: [Response]) -> Question? {
  claim disk.survey never called and Clock.monotonic never called
  claim if result is none { identical(@used, old @used) and @pool.is_empty() }
  claim if result is some(question) { @has_handed_out(question, old @used) }

  while not @pool.is_empty() {
    if @try_best(saved, today) is some(question) { return question }
    @pass_over_the_doubtful()
  }

  none
}

// Takes the most useful question out of the pool. If it's already doubtful, it's passed over, so
// that the student doesn't spend time on it.
fn Supply.try_best(edit self, saved: [Response], today: [Response]) -> Question? {
  claim if result is none { identical(@used, old @used) }
  claim if result is some(question) { @has_handed_out(question, old @used) }

  puzzle = @pool.swap_remove(try planning.pick(@pool, saved, today, @put_off))
  question = Question.new(@tree, puzzle, edit @rng)
  if disk.find_doubt_in_puzzle(@tree, puzzle, question.watched) is some(doubt) {
    if doubt is :changed(_) { @is_stale = true }
    return none
  }

  @used.add(puzzle.id())
  question
}

// The question is fit to show, and it's the only one that has been used up since `before`.
spec fn Supply.has_handed_out(self, question: Question, before: Set<PuzzleId>) -> Bool {
  question.puzzle.is_about(@tree)
    and questions.are_distinct(@tree, question.choices)
    and questions.are_labeled(@tree, question.choices, :whole)
    and question.has_right_choice()
    and not before.has(question.puzzle.id())
    and @used.has(question.puzzle.id())
    and (every asked in before { @used.has(asked) })
    and every asked in @used { before.has(asked) or asked == question.puzzle.id() }
}

// Each pick weighs the whole pool, so thousands of spoiled questions can't be picked one by one.
fn Supply.pass_over_the_doubtful(edit self) {
  var has_seen_change = false
  @pool.retain(puzzle => {
    doubt = disk.find_doubt_in_puzzle(@tree, puzzle, puzzle.files(@tree))
    if doubt is some(:changed(_)) { has_seen_change = true }
    doubt is none
  })

  if has_seen_change { @is_stale = true }
}

// A tree is still between two surveys if no change was noticed, no name came or went, and nothing
// changed that a remaining question needs.
type Activity = still | changing

// Fills the pool from a new survey, and returns what the tree has done since the one before.
fn Supply.survey_again(edit self) -> Activity {
  claim @used == old @used
  claim disk.survey.calls.size == 1
  claim if succeeds and result is :still {
    last disk.survey returned tree and tree.has_kept_its_names(old @tree)
  }

  // Whatever was passed over gets another try.
  claim if succeeds {
    every puzzle in @sample { @used.has(puzzle.id()) or @pool.has(puzzle) }
  }

  tree = disk.survey(@tree.top)
  changes = tree.changes_since(@tree)
  has_kept_its_names = tree.has_kept_its_names(@tree)
  if not has_kept_its_names or not changes.is_empty() {
    @tree = tree
    @sample = candidates.find_puzzles(@tree, edit @rng)
  }

  @pool = @sample.filter(puzzle => not @used.has(puzzle.id()))

  // What has changed for two surveys running, as a log does, is likely to change again.
  @put_off = questions_that_need(changes.intersection(@last_changes), @tree, @pool)
  @last_changes = changes

  is_still = not @is_stale
    and has_kept_its_names
    and not @pool.any(puzzle => needs_any(@last_changes, @tree, puzzle))
  @is_stale = false
  if is_still { :still } else { :changing }
}

fn questions_that_need(files: Set<Place>, tree: Tree, pool: [Puzzle]) -> Set<PuzzleId> {
  var found = Set<PuzzleId>()
  for puzzle in pool {
    if needs_any(files, tree, puzzle) { found.add(puzzle.id()) }
  }

  found
}

fn needs_any(files: Set<Place>, tree: Tree, puzzle: Puzzle) -> Bool {
  puzzle.files(tree).any(place => files.has(place))
}
