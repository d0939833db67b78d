// One student's session: ask each question, confirm its answer, and grade the reply.
import io
import random { Rng }
import ./diagnosis { Response }
import ./disk { Doubt }
import ./questions { Choice, Question }
import ./record_files { Record }
import ./screens { Reply }
import ./supplies { KeepsChanging, Supply }
import ./trees { Tree }
import ./wording { Style }

pub data NoQuestions {}

// Goes on until `count` answers are graded, the student stops, or there's nothing left to ask.
pub fn run(take tree: Tree, count: Int, take rng: Rng, take record: Record?, style: Style) {
  // No question comes up twice, however often the tree is surveyed.
  claim before screens.question(_, next, _, _) {
    every screens.question(_, earlier, _, _) returned _ {
      earlier.puzzle.start != next.puzzle.start or earlier.puzzle.path != next.puzzle.path
    }
  }

  // However its places are written, a question reaches the screen with no two choices alike.
  claim before screens.question(drawn, shown, _, _) {
    questions.are_distinct(drawn, shown.choices)
      and questions.are_labeled(drawn, shown.choices, style)
      and shown.has_right_choice()
  }

  // A short choice fits only one place in its question.
  claim before screens.question(drawn, shown, _, _) { shown.has_clear_choices(drawn) }

  // The reply is taken for the question that's on the screen, and the survey that it was drawn
  // from.
  claim before take_answer(surveyed, question, _) {
    last screens.question(drawn, shown, _, _) returned _
      and shown == question
      and identical(drawn, surveyed)
  }

  // The score and the diagnosis rest on confirmed answers alone, and on no more than were graded.
  claim before screens.summary(_, today, _) {
    today.size <= screens.verdict.calls.size and every response in today {
      any take_answer returned outcome { outcome == :confirmed(response) }
    }
  }

  var drill = Drill { supply: Supply.new(tree, rng), saved: record?.earlier else [] }

  failure = failure_of(() => drill.ask_all(count, record.take(), style))

  // A student keeps their results even if the tree is taken away partway through, or a save fails.
  // There are none only if the search for the first question came up empty.
  never_began = not drill.has_asked and failure is some(NoQuestions(_) | KeepsChanging(_))
  if not never_began {
    io.write_stdout(screens.summary(drill.saved, drill.today, drill.withdrawn))
  }

  if failure is some(e) { fail e }
}

fn failure_of<E>(work: fn() fails E) -> E? {
  work() catch e { return e }
  none
}

type Drill {
  supply: Supply,
  saved: List<Response>,  // the answers from earlier drills
  today: List<Response> = [],
  withdrawn: Size = 0,
  has_asked: Bool = false,
}

fn Drill.ask_all(edit self, count: Int, take record: Record?, style: Style) {
  claim before screens.verdict(_, _, response, _) {
    last take_answer returned outcome and outcome == :confirmed(response)
  }

  // Each verdict that a student sees is for the answer that has just been saved.
  claim before screens.verdict(_, _, response, _) {
    if (old record) is not none { last Record.save(response: response) returned _ }
  }

  // Nothing is saved twice or out of turn, and a withdrawn question isn't saved at all.
  claim before Record.save(_, _, response) {
    last take_answer returned outcome
      and outcome == :confirmed(response)
      and Record.save.calls.size == screens.verdict.calls.size
  }

  var input = io.stdin()
  while @today.size < count {
    invariant every screens.question(_, earlier, _, _) returned _ {
      @supply.used.has(earlier.puzzle.id())
    }

    invariant (record is none) == (old record is none)
    invariant if record is not none { Record.save.calls.size == screens.verdict.calls.size }

    var question = @next_question() else return
    question.restyle(@supply.tree, style)
    if not @has_asked { io.write_stdout(screens.introduction) }
    @has_asked = true
    io.write_stdout(screens.question(@supply.tree, question, @today.size + 1, count))
    match take_answer(@supply.tree, question, edit input) {
      :stopped => return
      :confirmed(response) => {
        if edit record is some(kept) { kept.save(@supply.tree, response) }
        @today.push(response)
        io.write_stdout(screens.verdict(@supply.tree, question, response, style))
      }
      :withdrawn(doubt) => {
        @withdrawn += 1
        io.write_stdout("This question is withdrawn, since {wording.doubt(doubt)}.\n\n")
        @supply.note_change()
      }
    }
  }
}

// Returns none, and tells the student, if the questions have run out.
fn Drill.next_question(edit self) -> Question? {
  claim before Supply.next_question(_, saved, today, _) {
    saved == old @saved and today == old @today
  }

  question = @supply.next_question(@saved, @today, Clock.monotonic())
  if question is none {
    if not @has_asked { fail NoQuestions {} }
    io.write_stdout("There are no more questions to ask about this tree.\n")
  }

  question
}

type Outcome = confirmed(Response) | withdrawn(Doubt) | stopped

fn take_answer(tree: Tree, question: Question, edit input: io.Reader) -> Outcome {
  // The disk is checked after the student's one reply, and never while they're still thinking.
  claim before disk.find_doubt(_, _, _, _, _) { read_reply returned _ }
  claim read_reply.calls.size == 1
  claim before disk.refusal_to_open(_) { read_reply returned _ }
  claim before read_reply(choices, _) { choices == question.choices }
  claim before disk.find_doubt(surveyed, _, _, _, _) { identical(surveyed, tree) }

  claim if succeeds and result is :confirmed(response) {
    last read_reply returned reply and reply is :choose(chosen) and chosen.answer == response.answer
  }

  claim if succeeds and result is :confirmed(response) {
    response.puzzle == question.puzzle
      and last disk.find_doubt(
        start: question.puzzle.start,
        path: question.puzzle.path,
        answer: question.puzzle.truth,
        watched: question.watched,
      ) returned none
  }

  // Nobody is told that Linux gives them a place that it won't let them open.
  claim if succeeds and result is :confirmed(response) and response.puzzle.truth is :place(place) {
    last disk.refusal_to_open(place) returned none
  }

  :choose(choice) = read_reply(question.choices, edit input) else return :stopped
  if disk.find_doubt_in_puzzle(tree, question.puzzle, question.watched) is some(doubt) {
    return :withdrawn(doubt)
  }

  :confirmed(Response { puzzle: question.puzzle, answer: choice.answer })
}

fn read_reply(choices: [Choice], edit input: io.Reader) -> Reply {
  claim if succeeds and result is :choose(_) {
    last io.Reader.read_line returned line
      and line is some(typed)
      and screens.parse_reply(typed, choices) == result
  }

  loop {
    io.write_stdout(screens.prompt(choices))
    line = input.read_line()
    io.write_stdout("\n")
    if screens.parse_reply(line else return :stop, choices) is some(reply) { return reply }
  }
}
