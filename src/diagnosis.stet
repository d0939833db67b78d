// Works out from a student's answers which mistakes they make, and how sure that is.
import ./mistakes { Mistake }
import ./puzzles { Misreading, Puzzle }
import ./routes { Answer }

// An answer that was graded.
pub data Response { puzzle: Puzzle, answer: Answer }

pub fn Response.is_right(self) -> Bool { @answer == @puzzle.truth }

pub fn Response.blamed(self) -> List<Mistake> {
  claim every mistake in Mistake.all {
    result.has(mistake) == @puzzle.misreadings.has(Misreading { mistake, answer: @answer })
  }

  @puzzle.blame(@answer)
}

pub table Standing | label: Str {
  possible         | "Possible"
  likely           | "Likely"
  overcome         | "Since corrected"
}

// The mistake predicted `fits` answers, out of `chances` questions that could have revealed it.
pub data Finding { mistake: Mistake, standing: Standing, fits: Int, chances: Int }

const right_answers_to_overcome = 2

pub fn findings(history: [Response]) -> List<Finding> {
  claim every finding in result {
    history.any(response => response.blamed().has(finding.mistake))
  }

  // A mistake that alone predicted an answer is never left out.
  claim every mistake in Mistake.all {
    if history.any(response => response.blamed() == [mistake]) {
      result.any(finding => finding.mistake == mistake)
    }
  }

  // Nobody is told that a mistake is likely for one slip, or only for answers that others predict.
  claim every finding in result {
    if finding.standing == :likely {
      history.count(response => response.blamed().has(finding.mistake)) >= 2
        and history.any(response => response.blamed() == [finding.mistake])
    }
  }

  singled_out =
    Mistake.all.filter(mistake => history.any(response => response.blamed() == [mistake]))
  var found = List<Finding>()
  for mistake in Mistake.all {
    if history.any(response => implicates(response.blamed(), mistake, singled_out)) {
      found.push(weigh(history, mistake, singled_out.has(mistake)))
    }
  }

  found
}

// An answer that several mistakes predict counts against them all, until another answer singles one
// of them out. That one then explains it.
fn implicates(blamed: [Mistake], mistake: Mistake, singled_out: [Mistake]) -> Bool {
  blamed.has(mistake)
    and (singled_out.has(mistake) or not blamed.any(other => singled_out.has(other)))
}

fn weigh(history: [Response], mistake: Mistake, is_singled_out: Bool) -> Finding {
  chances = history.filter(response => response.puzzle.reveals(mistake))
  fits = chances.count(response => response.blamed().has(mistake))
  latest = chances.last_items(right_answers_to_overcome)
  standing: Standing = if latest.all(response => response.is_right()) {
    :overcome
  } else if is_singled_out and fits >= 2 and fits > chances.size / 2 {
    :likely
  } else {
    :possible
  }

  Finding { mistake, standing, fits, chances: chances.size }
}
