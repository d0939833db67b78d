// Helpers for the tests in commands/, which run the real main on a simulated machine.
import server/scenarios { HostProcess, becomes_true, read_file_bytes }
import ./records
import ./samples { put_link }

// Starts a machine that has just these files.
pub fn with_files(files: [(Str, [u8])], scene: fn()) {
  scenarios.run(main, autostart: false, files: files, scene)
}

pub fn with_tree(scene: fn()) {
  files: [(Str, [u8])] = [("/t/home/notes", ""), ("/t/srv/notes", ""), ("/t/srv/app/run", "")]
  with_files(files, () => {
    put_link("/t/home/live", "../srv/app")
    scene()
  })
}

// This tree is in the working folder, and has no links.
pub fn with_plain_tree(scene: fn()) {
  with_files([("practice/srv/notes", ""), ("practice/etc/app.conf", ""), ("outside", "")], scene)
}

pub fn wait_for_prompt(student: HostProcess, number: Int) {
  expect becomes_true(1m, () => student.stdout().count("Your answer (") == number)
}

// Every question about this tree involves its link or one of its files.
pub fn change_everything() {
  put_link("/t/home/live", "../srv")
  for name in ["home/notes", "srv/notes", "srv/app/run"] {
    io.save(system.any_path("/t/{name}"), "new")
  }
}

// Each question's working folder and path, in the order that they were asked.
pub fn questions_in(transcript: Str) -> List<Text> {
  transcript.split_text("Your working folder is ").list()[1..].map(rest => rest.cut_text("\n\n").0)
}

// The questions that a record has answers to, in the form that `questions_in` gives.
pub fn saved_in(name: Str) -> List<Text> {
  contents = records.parse(read_file_bytes(name) else []) catch _ { panic("it isn't a record") }
  contents.responses().map(past => {
    "{past.puzzle.start}\nWhat do you get if you open  {past.puzzle.path}"
  })
}

// A record's line, spelled out apart from the code that writes one. Each answer is a place or an
// error's name, and each misreading is a mistake's name and its answer.
pub fn record_line(
  start: Str,
  path: Str,
  truth: Str,
  misreadings: [(Str, Str)],
  answer: Str,
  top: Str = "/p",
) -> Text {
  wrong = misreadings.map(((mistake, misread)) => {
    `{"mistake":"` + mistake + `","answer":` + answer_json(misread) + `}`
  })

  [
    `{"top":"` + top + `","response":{"puzzle":{"start":"` + start + `","path":"` + path + `",`,
    `"truth":` + answer_json(truth) + `,"misreadings":[` + wrong.join(",") + `]},`,
    `"answer":` + answer_json(answer) + `}}`,
  ].join("")
}

fn answer_json(answer: Str) -> Text {
  if answer.starts_with("/") { `{"place":"` + answer + `"}` } else { `"` + answer + `"` }
}

// A record's line for a student who opened `current/..{ending}` from /p/srv.
pub fn answer_line(ending: Str, is_right: Bool = false) -> Text {
  (truth, canceled) = ("/p/srv/releases{ending}", "/p/srv{ending}")
  answer = if is_right { truth } else { canceled }
  record_line("/p/srv", "current/..{ending}", truth, [("cancels_parent", canceled)], answer)
}
