// One student's session: ask, confirm, grade, and choose what to ask next.
import io
import random { Rng }
import tasks
import ./candidates
import ./diagnosis { Response }
import ./disk { Doubt }
import ./places { Place }
import ./planning
import ./puzzles { Puzzle, PuzzleId }
import ./questions { Choice, Question }
import ./record_files { Record }
import ./screens { Reply }
import ./trees { Tree }
import ./wording { Style }

pub data NoQuestions {}
pub data KeepsChanging {}

const longest_search = 10s
const time_between_surveys = 200ms

// A tree that's being restored can look still, and have no questions, between two of the steps.
const time_to_settle = 3s

// Goes on until `count` answers are graded, the student stops, or there's nothing left to ask.
pub fn run(take tree: Tree, count: Int, take rng: Rng, take record: Record?, style: Style) {
  // No question comes up twice, however often the tree is surveyed.
  claim before screens.question(_, next, _, _) {
    every screens.question(_, earlier, _, _) returned _ {
      earlier.puzzle.start != next.puzzle.start or earlier.puzzle.path != next.puzzle.path
    }
  }

  // However its places are written, a question reaches the screen with no two choices alike.
  claim before screens.question(drawn, shown, _, _) {
    questions.are_distinct(drawn, shown.choices)
      and questions.are_labeled(drawn, shown.choices, style)
      and shown.has_right_choice()
  }

  // A short choice fits only one place in its question.
  claim before screens.question(drawn, shown, _, _) { shown.has_clear_choices(drawn) }

  // The reply is taken for the question that's on the screen, and the survey that it was drawn
  // from.
  claim before take_answer(surveyed, question, _) {
    last screens.question(drawn, shown, _, _) returned _
      and shown == question
      and identical(drawn, surveyed)
  }

  // The score and the diagnosis rest on confirmed answers alone, and on no more than were graded.
  claim before screens.summary(_, today, _) {
    today.size <= screens.verdict.calls.size and every response in today {
      any take_answer returned outcome { outcome == :confirmed(response) }
    }
  }

  sample = candidates.find_puzzles(tree, edit rng)
  var drill = Drill { tree, pool: sample, sample, rng, saved: record?.earlier else [] }

  // A student keeps their results even if the tree is taken away partway through, or a save fails.
  drill.ask_all(count, record, style) catch e {
    if drill.has_asked or e is not KeepsChanging(_) {
      io.write_stdout(screens.summary(drill.saved, drill.today, drill.withdrawn))
    }

    fail e
  }

  if not drill.has_asked { fail NoQuestions {} }
  io.write_stdout(screens.summary(drill.saved, drill.today, drill.withdrawn))
}

type Drill {
  tree: Tree,
  sample: List<Puzzle>,  // the questions that were drawn from the tree
  pool: List<Puzzle>,    // those that are neither used nor passed over
  rng: Rng,
  is_stale: Bool = false,            // whether a change has been noticed since the survey
  used: Set<PuzzleId> = Set(),       // so that a new survey doesn't bring back an old question
  last_changes: Set<Place> = Set(),  // what the latest survey found to have changed
  put_off: Set<PuzzleId> = Set(),    // the questions that would probably be withdrawn
  saved: List<Response>,             // the answers from earlier drills
  today: List<Response> = [],
  withdrawn: Size = 0,
  has_asked: Bool = false,
}
  // No question is left over from an earlier survey.
  claim every puzzle in @sample { puzzle.is_about(@tree) }
  claim every puzzle in @pool { puzzle.is_about(@tree) }
  claim every puzzle in @pool { not @used.has(puzzle.id()) }
  claim puzzles.are_distinct(@sample)
  claim puzzles.are_distinct(@pool)

fn Drill.ask_all(edit self, count: Int, take record: Record?, style: Style) {
  claim before screens.verdict(_, _, response, _) {
    last take_answer returned outcome and outcome == :confirmed(response)
  }

  // Each verdict that a student sees is for the answer that has just been saved.
  claim before screens.verdict(_, _, response, _) {
    if (old record) is not none { last Record.save(response: response) returned _ }
  }

  // Nothing is saved twice or out of turn, and a withdrawn question isn't saved at all.
  claim before Record.save(_, _, response) {
    last take_answer returned outcome
      and outcome == :confirmed(response)
      and Record.save.calls.size == screens.verdict.calls.size
  }

  var input = io.stdin()
  while @today.size < count {
    invariant every screens.question(_, earlier, _, _) returned _ { @used.has(earlier.puzzle.id()) }

    invariant (record is none) == (old record is none)
    invariant if record is not none { Record.save.calls.size == screens.verdict.calls.size }

    var question = @next_question(Clock.monotonic()) else {
      if @has_asked {
        io.write_stdout("There are no more questions to ask about this tree.\n")
      }

      return
    }

    question.restyle(@tree, style)
    if not @has_asked { io.write_stdout(screens.introduction) }
    @has_asked = true
    io.write_stdout(screens.question(@tree, question, @today.size + 1, count))
    match take_answer(@tree, question, edit input) {
      :stopped => return
      :confirmed(response) => {
        if edit record is some(kept) { kept.save(@tree, response) }
        @today.push(response)
        io.write_stdout(screens.verdict(@tree, question, response, style))
      }
      :withdrawn(doubt) => {
        @withdrawn += 1
        io.write_stdout("This question is withdrawn, since {wording.doubt(doubt)}.\n\n")
        @is_stale = true
      }
    }
  }
}

// Surveys the tree again for as long as changes spoil the search. Returns none if the questions
// have really run out.
fn Drill.next_question(edit self, began: MonotonicTime) -> Question? {
  // However busy the tree is, it can't keep this search going by bringing new surveys.
  claim before disk.survey(_) {
    disk.survey.calls.size == 0 or (last Clock.monotonic returned now and now - began < 10s)
  }

  // The questions have run out only if neither a new survey nor a check after it found a change.
  claim if succeeds and result is none {
    last Drill.survey_again returned false and @pool.is_empty() and not @is_stale
  }

  claim before planning.pick(_, saved, today, _) { saved == old @saved and today == old @today }
  claim if succeeds and result is some(question) { question.puzzle.is_about(@tree) }
  claim if succeeds and result is some(question) {
    questions.are_distinct(@tree, question.choices)
      and questions.are_labeled(@tree, question.choices, :whole)
      and question.has_right_choice()
  }

  claim if succeeds and result is some(question) and question.puzzle.truth is :place(place) {
    last disk.refusal_to_open(place) returned none
  }

  claim every asked in old @used { @used.has(asked) }
  claim if succeeds and result is some(question) {
    not (old @used).has(question.puzzle.id()) and @used.has(question.puzzle.id())
  }

  // A question is used up only by being shown.
  claim every asked in @used {
    (old @used).has(asked)
      or (succeeds and result is some(question) and asked == question.puzzle.id())
  }

  if @search_pool(has_surveyed: false) is some(question) { return question }

  // Even if no change has been seen, the old survey may have been made in the middle of one.
  if not @is_stale { _ = tasks.sleep(time_between_surveys) }
  var now = Clock.monotonic(), settled_at = began
  loop {
    was_stale = @is_stale
    has_changed = @survey_again()
    if @search_pool(has_surveyed: true) is some(question) { return question }
    if was_stale or has_changed or @is_stale {
      settled_at = Clock.monotonic() + time_to_settle
    } else if now >= settled_at {
      return none
    }

    _ = tasks.sleep(time_between_surveys)
    now = Clock.monotonic()
    if now - began >= longest_search { fail KeepsChanging {} }
  }
}

// Passes over any question that's already doubtful, so that the student doesn't spend time on it.
// A search's first sign of a change calls for a survey. After that, it makes do with what's left.
fn Drill.search_pool(edit self, has_surveyed: Bool) -> Question? {
  claim disk.survey never called and Clock.monotonic never called
  claim if result is none {
    identical(@used, old @used) and (@pool.is_empty() or not has_surveyed)
  }

  while has_surveyed or not @is_stale {
    puzzle = @pool.swap_remove(try planning.pick(@pool, @saved, @today, @put_off))
    question = Question.new(@tree, puzzle, edit @rng)
    doubt = disk.find_doubt_in_puzzle(@tree, puzzle, question.watched) else {
      @used.add(puzzle.id())
      return question
    }

    if doubt is :changed(_) { @is_stale = true }
    if has_surveyed { @pass_over_the_doubtful() }
  }

  none
}

// Each pick weighs the whole pool, so thousands of spoiled questions can't be picked one by one.
fn Drill.pass_over_the_doubtful(edit self) {
  var has_seen_change = false
  @pool.retain(puzzle => {
    doubt = disk.find_doubt_in_puzzle(@tree, puzzle, puzzle.files(@tree))
    if doubt is some(:changed(_)) { has_seen_change = true }
    doubt is none
  })

  if has_seen_change { @is_stale = true }
}

// Returns whether the tree has changed in a way that could matter to the questions that are left.
fn Drill.survey_again(edit self) -> Bool {
  claim @used == old @used and @saved == old @saved and @today == old @today
  claim disk.survey.calls.size == 1
  claim if succeeds and not result {
    last disk.survey returned tree and tree.has_kept_its_names(old @tree)
  }

  // Whatever was passed over gets another try.
  claim if succeeds {
    every puzzle in @sample { @used.has(puzzle.id()) or @pool.has(puzzle) }
  }

  tree = disk.survey(@tree.top)
  changes = tree.changes_since(@tree)
  has_kept_its_names = tree.has_kept_its_names(@tree)
  if not has_kept_its_names or not changes.is_empty() {
    @tree = tree
    @sample = candidates.find_puzzles(@tree, edit @rng)
  }

  @pool = @sample.filter(puzzle => not @used.has(puzzle.id()))
  @is_stale = false

  // What has changed for two surveys running, as a log does, is likely to change again.
  @put_off = questions_that_need(changes.intersection(@last_changes), @tree, @pool)
  @last_changes = changes
  not has_kept_its_names or @pool.any(puzzle => needs_any(@last_changes, @tree, puzzle))
}

fn questions_that_need(files: Set<Place>, tree: Tree, pool: [Puzzle]) -> Set<PuzzleId> {
  var found = Set<PuzzleId>()
  for puzzle in pool {
    if needs_any(files, tree, puzzle) { found.add(puzzle.id()) }
  }

  found
}

fn needs_any(files: Set<Place>, tree: Tree, puzzle: Puzzle) -> Bool {
  puzzle.files(tree).any(place => files.has(place))
}

type Outcome = confirmed(Response) | withdrawn(Doubt) | stopped

fn take_answer(tree: Tree, question: Question, edit input: io.Reader) -> Outcome {
  // The disk is checked after the student's one reply, and never while they're still thinking.
  claim before disk.find_doubt(_, _, _, _, _) { read_reply returned _ }
  claim read_reply.calls.size == 1
  claim before disk.refusal_to_open(_) { read_reply returned _ }
  claim before read_reply(choices, _) { choices == question.choices }
  claim before disk.find_doubt(surveyed, _, _, _, _) { identical(surveyed, tree) }

  claim if succeeds and result is :confirmed(response) {
    last read_reply returned reply and reply is :choose(chosen) and chosen.answer == response.answer
  }

  claim if succeeds and result is :confirmed(response) {
    response.puzzle == question.puzzle
      and last disk.find_doubt(
        start: question.puzzle.start,
        path: question.puzzle.path,
        answer: question.puzzle.truth,
        watched: question.watched,
      ) returned none
  }

  // Nobody is told that Linux gives them a place that it won't let them open.
  claim if succeeds and result is :confirmed(response) and response.puzzle.truth is :place(place) {
    last disk.refusal_to_open(place) returned none
  }

  :choose(choice) = read_reply(question.choices, edit input) else return :stopped
  if disk.find_doubt_in_puzzle(tree, question.puzzle, question.watched) is some(doubt) {
    return :withdrawn(doubt)
  }

  :confirmed(Response { puzzle: question.puzzle, answer: choice.answer })
}

fn read_reply(choices: [Choice], edit input: io.Reader) -> Reply {
  claim if succeeds and result is :choose(_) {
    last io.Reader.read_line returned line
      and line is some(typed)
      and screens.parse_reply(typed, choices) == result
  }

  loop {
    io.write_stdout(screens.prompt(choices))
    line = input.read_line()
    io.write_stdout("\n")
    if screens.parse_reply(line else return :stop, choices) is some(reply) { return reply }
  }
}
