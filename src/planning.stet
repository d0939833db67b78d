// Chooses the next question from the answers so far.
import ./diagnosis { Finding, Response, Standing }
import ./mistakes { Mistake }
import ./places
import ./puzzles { Puzzle, PuzzleId }

// After this many questions running on known mistakes, the drill takes a turn on something else, or
// a student's other mistakes would never be found.
const longest_run = 2

// A question seems fresh if its answer isn't that of one of this many before it.
const answers_remembered = 2

const names_in_short_path = 4

// The drill's teaching policy. It asks the question with the highest rank. Ranks are compared a
// field at a time from the top, so each field only breaks the ties that those above it leave.
data Rank {
  is_worth_asking: Bool,  // it's new, or a saved one that tests a mistake which no new one can
  is_steady: Bool,        // it isn't put off, so it's unlikely to be withdrawn
  gives_a_rest: Bool,     // it shows no mistake that's due a rest
  insight: Insight,       // it follows up the mistakes that are suspected
  novelty: Novelty,       // it looks for a mistake that's had few tests
  is_new: Bool,           // the student's record has no answer to it
  appeal: Appeal,         // it's pleasant to answer
}

Rank is Ordered

// Returns the position of the puzzle with the highest rank. Those in `put_off` come after all the
// others, except for saved ones that there's no reason to repeat.
pub fn pick(
  pool: [Puzzle],
  saved: [Response],
  today: [Response],
  put_off: Set<PuzzleId> = Set(),
) -> Int? {
  // A drill doesn't end early for want of new questions.
  claim (result is none) == pool.is_empty()

  // A saved question is picked only if no new one is left, or none that tests one of its mistakes.
  claim if result is some(at) and is_among(pool[at], saved) {
    (every other in pool { is_among(other, saved) }) or any mistake in Mistake.all {
      pool[at].reveals(mistake) and every other in pool {
        if other.reveals(mistake) { is_among(other, saved) or put_off.has(other.id()) }
      }
    }
  }

  // Unless there's a doubt to settle, the likely mistakes don't get a third question running
  // between them while there's a new one that shows none of them.
  spec known = diagnosis.findings(saved + today)
  claim if is_due_a_turn(saved + today, known) and result is some(at) {
    not shows_likely(pool[at], known) or every other in pool {
      shows_likely(other, known) or is_among(other, saved) or put_off.has(other.id())
    }
  }

  stock = Stock { pool, answered: Set.of(saved.map(past => past.puzzle.id())), put_off }
  plan = Plan.new(stock, saved, today)
  best = pool.find_max_by(puzzle => plan.rank(puzzle, stock))

  // `is_worth_asking` outranks the rest, so a needless repeat loses to any new question.
  prove every other in pool { is_among(other, saved) != stock.is_new(other) }
  prove if best is some(at) and any other in pool { stock.is_new(other) } {
    stock.is_new(pool[at]) or plan.worth_a_repeat.any(mistake => pool[at].reveals(mistake))
  }

  // `gives_a_rest` comes next after `is_steady`, so any new and steady question that has it wins.
  prove if best is some(at) and plan.aim.resting.any(mistake => pool[at].reveals(mistake)) {
    every other in pool {
      plan.aim.resting.any(mistake => other.reveals(mistake))
        or not stock.is_new(other)
        or stock.is_put_off(other)
    }
  }

  best
}

spec fn is_among(puzzle: Puzzle, saved: [Response]) -> Bool {
  any past in saved {
    past.puzzle.start == puzzle.start and past.puzzle.path == puzzle.path
  }
}

spec fn is_due_a_turn(history: [Response], findings: [Finding]) -> Bool {
  history.size >= 2
    and shows_likely(history[history.size - 1].puzzle, findings)
    and shows_likely(history[history.size - 2].puzzle, findings)
    and every found in findings { found.standing != :possible }
}

spec fn shows_likely(puzzle: Puzzle, findings: [Finding]) -> Bool {
  any found in findings { found.standing == :likely and puzzle.reveals(found.mistake) }
}

// The questions that are left, and the two reasons to hold one back.
data Stock { pool: [Puzzle], answered: Set<PuzzleId>, put_off: read Set<PuzzleId> }

fn Stock.is_new(self, puzzle: Puzzle) -> Bool { not @answered.has(puzzle.id()) }

fn Stock.is_put_off(self, puzzle: Puzzle) -> Bool { @put_off.has(puzzle.id()) }

// A question that's put off doesn't count, since the drill may never get to it.
fn Stock.has_new_test(self, mistake: Mistake) -> Bool {
  @pool.any(puzzle => puzzle.reveals(mistake) and @is_new(puzzle) and not @is_put_off(puzzle))
}

// The mistakes that the drill can ask about now. It doesn't get to a question that's put off while
// it has a new one that isn't.
fn Stock.testable_mistakes(self) -> List<Mistake> {
  are_put_off_reached = not Mistake.all.any(mistake => @has_new_test(mistake))
  Mistake.all.filter(mistake => {
    @pool.any(puzzle => {
      puzzle.reveals(mistake) and (are_put_off_reached or not @is_put_off(puzzle))
    })
  })
}

// What the answers so far call for.
data Plan {
  history: List<Response>,
  aim: Aim,
  held: List<Mistake>,            // those that the student still seems to make
  times_tested: List<Int>,        // for each mistake, in order
  worth_a_repeat: List<Mistake>,  // those that need a test, which only a saved question can give
}

fn Plan.new(stock: Stock, saved: [Response], today: [Response]) -> Plan {
  claim every mistake in result.worth_a_repeat {
    every puzzle in stock.pool {
      if puzzle.reveals(mistake) { not stock.is_new(puzzle) or stock.is_put_off(puzzle) }
    }
  }

  spec known = diagnosis.findings(saved + today)
  claim if is_due_a_turn(saved + today, known) {
    every puzzle in stock.pool {
      result.aim.resting.any(mistake => puzzle.reveals(mistake)) == shows_likely(puzzle, known)
    }
  }

  history = saved + today
  findings = diagnosis.findings(history)
  aim = Aim.new(findings, stock.testable_mistakes(), history)
  held = findings.filter(found => found.standing != :overcome).map(found => found.mistake)
  times_tested = Mistake.all.map(mistake => history.count(past => is_fair_test(past, mistake)))
  worth_a_repeat = Mistake.all.filter(mistake => {
    (aim.suspects.has(mistake) or not today.any(past => past.puzzle.reveals(mistake)))
      and not stock.has_new_test(mistake)
  })

  Plan { history, aim, held, times_tested, worth_a_repeat }
}

inline fn Plan.rank(self, puzzle: Puzzle, stock: Stock) -> Rank {
  is_new = stock.is_new(puzzle)
  Rank {
    is_worth_asking: is_new or @worth_a_repeat.any(mistake => puzzle.reveals(mistake)),
    is_steady: not stock.is_put_off(puzzle),
    gives_a_rest: not @aim.resting.any(mistake => puzzle.reveals(mistake)),
    insight: insight(puzzle, @aim.suspects, @held),
    novelty: novelty(puzzle, @times_tested, @held),
    is_new,
    appeal: appeal(puzzle, @history),
  }
}

// An answer that another mistake explains says little about this one.
fn is_fair_test(response: Response, mistake: Mistake) -> Bool {
  response.puzzle.reveals(mistake) and response.blamed().all(blamed => blamed == mistake)
}

// The mistakes that the next question should test, and those that it should leave alone.
data Aim { suspects: List<Mistake>, resting: List<Mistake> = [] }

// A doubt is settled before a mistake that's already known is practiced.
fn Aim.new(findings: [Finding], testable: [Mistake], history: [Response]) -> Aim {
  claim if is_due_a_turn(history, findings) {
    every mistake in Mistake.all {
      result.resting.has(mistake)
        == any found in findings { found.standing == :likely and found.mistake == mistake }
    }
  }

  latest = history.last() else return Aim { suspects: [] }
  to_settle = with_standing(findings, :possible).filter(mistake => {
    testable.has(mistake)
      and (not has_had_a_run([mistake], history) or latest.blamed().has(mistake))
  })

  if not to_settle.is_empty() { return Aim { suspects: to_settle } }

  // The likely mistakes rest together, or two of them would take each other's turns.
  likely = with_standing(findings, :likely)
  Aim {
    suspects: likely.filter(
      mistake => testable.has(mistake) and not has_had_a_run([mistake], history)
    ),
    resting: if has_had_a_run(likely, history) { likely } else { [] },
  }
}

fn with_standing(findings: [Finding], standing: Standing) -> List<Mistake> {
  claim every found in findings {
    if found.standing == standing { result.has(found.mistake) }
  }

  claim every mistake in result {
    any found in findings { found.standing == standing and found.mistake == mistake }
  }

  findings.filter(found => found.standing == standing).map(found => found.mistake)
}

// Whether each of the latest questions could show one of these mistakes.
fn has_had_a_run(shown: [Mistake], history: [Response]) -> Bool {
  history.size >= longest_run
    and history.last_items(longest_run)
      .all(past => shown.any(mistake => past.puzzle.reveals(mistake)))
}

// How much a puzzle would say about the suspects.
data Insight {
  different_answers: Int,  // the more of these they give, the better it tells them apart
  isolated: Int,           // how many of them it tells from every other mistake
  revealed: Int,           // how many of them it tests at all
  is_unmasked: Bool,
}

Insight is Ordered

fn insight(puzzle: Puzzle, suspects: [Mistake], held: [Mistake]) -> Insight {
  Insight {
    different_answers: Set.of(suspects.map(mistake => puzzle.answer_under(mistake))).size,
    isolated: suspects.count(mistake => puzzle.isolates(mistake)),
    revealed: suspects.count(mistake => puzzle.reveals(mistake)),
    is_unmasked: not suspects.is_empty() and not is_masked(puzzle, suspects, held),
  }
}

// This is highest for a clean test of the least tested mistake.
data Novelty { is_unmasked: Bool, rarity: Int, is_isolated: Bool }

Novelty is Ordered

// A puzzle is as novel as the best of the tests that it makes.
fn novelty(puzzle: Puzzle, times_tested: [Int], held: [Mistake]) -> Novelty {
  scores = puzzle.misreadings.map(wrong => Novelty {
    is_unmasked: not is_masked(puzzle, [wrong.mistake], held),
    rarity: -times_tested[Int(wrong.mistake)],
    is_isolated: puzzle.isolates(wrong.mistake),
  })

  scores.max() else panic("a puzzle has a misreading")
}

// Whether another mistake that the student seems to hold might lead them astray first.
fn is_masked(puzzle: Puzzle, sought: [Mistake], held: [Mistake]) -> Bool {
  held.any(other => not sought.has(other) and puzzle.reveals(other))
}

// Breaks ties in favor of a change of answer and a short path.
data Appeal { suits_turn: Bool, is_fresh: Bool, is_short: Bool }

Appeal is Ordered

fn appeal(puzzle: Puzzle, history: [Response]) -> Appeal {
  Appeal {
    // Most puzzles end in an error, which is dull and easy to guess, so two questions in three
    // prefer a path that arrives somewhere.
    suits_turn: puzzle.truth is :place(_) or history.size % 3 == 2,
    is_fresh: history.last_items(answers_remembered).all(past => past.puzzle.truth != puzzle.truth),
    is_short: places.names(puzzle.path).size <= names_in_short_path,
  }
}
