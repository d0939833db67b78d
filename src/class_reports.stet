// What the `report` command prints about a class, from its students' records.
import unicode
import ./diagnosis { Finding, Response, Standing }
import ./mistakes { Mistake }
import ./quoting { quoted }
import ./records { Graded }
import ./wording

pub type Student {
  name: Text,
  answers: List<Graded>,
  history: List<Response>,
  findings: List<Finding>,
}
  // These are the findings that the student's own summary would give.
  claim @history == @answers.map(graded => graded.response)
  claim @findings == diagnosis.findings(@history)

pub fn Student.new(name: Str, take answers: List<Graded>) -> Student {
  history = answers.map(graded => graded.response)
  Student { name, answers, findings: diagnosis.findings(history), history }
}

pub fn report(students: [Student]) -> Text {
  "{students.map(student => student.section()).join("")}\n{totals(students)}"
}

fn Student.section(self) -> Text {
  var text = "{quoted(@name)}: {wording.score(@history)}\n"
  for Finding { mistake, standing, fits, chances } in @findings {
    text += "  {standing.label} ({fits} of {chances}): {mistake.title}\n"
    if standing == :likely {
      text += "    {explain_command(@latest_predicted_by(mistake))}\n"
    }
  }

  text
}

fn Student.latest_predicted_by(self, mistake: Mistake) -> Graded {
  @answers.last_where(graded => graded.response.blamed().has(mistake))
    else panic("a finding has predicted an answer")
}

fn explain_command(graded: Graded) -> Text {
  puzzle = graded.response.puzzle
  (tree, path, from) = (quoted(graded.top), quoted(puzzle.path), quoted(puzzle.start))

  // Quotes don't keep a path from being taken for an option.
  if puzzle.path.starts_with("-") {
    "pathdrill explain {tree} --from {from} -- {path}"
  } else {
    "pathdrill explain {tree} {path} --from {from}"
  }
}

// Each number is a count of students.
data Tally { mistake: Mistake, tested: Int, likely: Int, possible: Int, overcome: Int }

fn tally(students: [Student], mistake: Mistake) -> Tally {
  Tally {
    mistake,
    tested: students.count(student => student.history.any(past => past.puzzle.reveals(mistake))),
    likely: students.count(student => student.stands(mistake, :likely)),
    possible: students.count(student => student.stands(mistake, :possible)),
    overcome: students.count(student => student.stands(mistake, :overcome)),
  }
}

fn Student.stands(self, mistake: Mistake, standing: Standing) -> Bool {
  @findings.any(found => found.mistake == mistake and found.standing == standing)
}

fn totals(students: [Student]) -> Text {
  tallies = Mistake.all.map(mistake => tally(students, mistake))
  var rows: List<List<Text>> = [["Mistake", "Tested", "Likely", "Possible", "Since corrected"]]
  for row in tallies.sorted_by(row => (-row.likely, -row.possible)) {
    rows.push([
      row.mistake.title,
      "{row.tested}",
      "{row.likely}",
      "{row.possible}",
      "{row.overcome}",
    ])
  }

  unicode.format_table(rows, [:left, :right, :right, :right, :right])
}
