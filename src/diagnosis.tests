import ./samples

// Each letter is an answer. r is right, c is canceling's alone, w is the working folder's alone, s
// is shared by the two mistakes about relative targets, x is no mistake's, and u is a right answer
// to an unrelated question.
fn history_of(letters: Str) -> List<Response> {
  puzzle = samples.puzzle("/t/home/app", "../live/../notes")
  letters.bytes.map(letter => match letter {
    'r' => Response { puzzle, answer: puzzle.truth }
    'c' => Response { puzzle, answer: :place("/t/home/notes") }
    's' => Response { puzzle, answer: :missing }
    'w' => Response {
      puzzle: samples.puzzle("/t/home", "../srv/latest"),
      answer: :place("/t/home/app/run"),
    }
    'u' => Response { puzzle: samples.puzzle("/t/home", "notes/"), answer: :not_folder }
    else => Response { puzzle, answer: :not_folder }
  })
}

fn diagnosed(letters: Str) -> Text {
  findings(history_of(letters))
    .map(found => "{found.standing.name} {found.mistake.name}")
    .join(", ")
}

test diagnosed {
  ""      => ""
  "rr"    => ""
  "xxx"   => ""
  "c"     => "possible cancels_parent"
  "cc"    => "likely cancels_parent"
  "rcrc"  => "possible cancels_parent"
  "ccr"   => "likely cancels_parent"
  "ccrr"  => "overcome cancels_parent"
  "ccrx"  => "possible cancels_parent"
  "ccrrc" => "likely cancels_parent"
  "ccuu"  => "likely cancels_parent"
  "sss"   => "possible target_from_working_folder, possible target_from_inside_link"
  "sw"    => "likely target_from_working_folder"
}
