import cli
import file_details
import io
import random
import system
import unix { FileInfo }
import ./candidates
import ./class_reports { Student }
import ./disk
import ./drills
import ./explanations
import ./places
import ./puzzles { Puzzle }
import ./record_files { Record, Unusable }
import ./routes
import ./supplies
import ./survey_reports
import ./trees { Identity, Tree }
import ./wording { Style }

// Nothing on disk is ever changed but a drill's record.
claim never uses files except [
  files.read,
  io.open_appender,
  io.Appender.add,
  io.Appender.cut_to,
  io.Appender.sync,
]

// A pipe or a device in the tree mustn't be opened or waited for, so a plain open isn't among
// these. The Reader is for the student's replies, and the Appender and the File are for records.
claim never uses files except [
  file_details.link_target,
  file_details.metadata,
  file_details.metadata_of,
  file_details.open_regular_file,
  io.list_names,
  io.open_appender,
  io.real_path,
  io.stdin,
  io.Appender.add,
  io.Appender.cut_to,
  io.Appender.sync,
  io.File.read_all,
  io.File.read_exact,
  io.Reader.read_line,
  FileInfo.check_access,
  FileInfo.forget_causes,
  FileInfo.id_of,
  FileInfo.open_parent,
  FileInfo.take_cause,
]

// Sets questions about the paths and links in a practice tree.
type Command =
  // ask a student questions
  | drill(tree: cli.File, DrillOptions)
  // say what the tree holds, and which mistakes it can reveal
  | survey(tree: cli.File)
  // show one path's route and its misreadings
  | explain(tree: cli.File, path: TypedPath, ExplainOptions)
  // say what each student gets wrong, and what the class does
  | report(files: Records)

type Records = List<cli.File> where it.size > 0, "name at least one record"

type TypedPath = Text where not it.is_empty(), "can't be empty"

type Count = Int where it >= 1, "has to be at least 1"

data DrillOptions {
  questions: Count = 10,  // how many answers to grade
  seed: u64?,             // repeat a drill, given the same tree, record and answers
  record: cli.File?,      // one student's record, to go on from and to save each answer in
  short: Bool,            // write each place in the tree as …/ and its last two names
}

data ExplainOptions {
  from: TypedPath = ".",  // the working folder, as a path from the tree's top
  short: Bool,            // write each place in the tree as …/ and its last two names
}

Command is cli.Cli
DrillOptions is cli.Cli { questions as "-n --questions", record as "--record FILE" }
ExplainOptions is cli.Cli { from as "--from FOLDER" }

// The tree was read, but it doesn't allow what was asked for.
type Refusal { message: Text }

fn survey(folder: cli.File) -> Tree { disk.survey(io.real_path(folder.path())) }

fn style_of(is_short: Bool) -> Style {
  if is_short { wording.short } else { :whole }
}

fn drill(take tree: Tree, options: DrillOptions) {
  // The one file that's opened for writing is the one that --record names.
  claim before io.open_appender(path, _, _, _) {
    options.record is some(file) and identical(path, file.path())
  }

  claim before drills.run(_, _, _, record, _) { (record is none) == (options.record is none) }
  claim before drills.run(_, _, _, _, given) { (given is :whole) == (not options.short) }

  seed = options.seed else Random.bytes(8).load_le64(0)
  record = if options.record is some(file) { some(Record.open(tree, file)) } else { none }
  style = style_of(options.short)
  drills.run(tree, options.questions, random.new(seed), record, style) catch drills.NoQuestions(_) {
    fail Refusal { message: "no question could be set and confirmed. Try `pathdrill survey`" }
  }
}

fn describe(tree: Tree) {
  // An instructor isn't promised a question that a drill would have to pass over.
  claim before survey_reports.survey(_, pool, _, _) {
    every puzzle in pool {
      disk.find_doubt(start: puzzle.start, path: puzzle.path, answer: puzzle.truth) returned none
    }
  }

  claim before survey_reports.survey(_, pool, _, _) {
    every puzzle in pool {
      if puzzle.truth is :place(place) { disk.refusal_to_open(place) returned none }
    }
  }

  var rng = random.new(0)  // The same tree always gets the same report.
  var confirmed = List<Puzzle>()
  for puzzle in candidates.find_puzzles(tree, edit rng) {
    doubt = disk.find_doubt_in_puzzle(tree, puzzle, puzzle.files(tree))
    if doubt is none { confirmed.push(puzzle) }
  }

  shut = disk.find_shut_files(tree)
  io.write_stdout(survey_reports.survey(tree, confirmed, shut, disk.find_detours(tree)))
}

fn explain(tree: Tree, from: Str, path: Str, style: Style) {
  claim before explanations.explanation(_, start, shown, _, truth, _) {
    last disk.find_doubt(start: start, path: shown, answer: truth) returned none
  }

  // The route is the one with no mistake, and each of its steps was checked.
  claim before explanations.explanation(_, start, _, steps, _, _) {
    steps == routes.resolve(tree, start, path, none).steps
      and last disk.find_doubt(surveyed, _, _, _, watched) returned none
      and identical(surveyed, tree)
      and every step in steps { watched.has(step.place) }
  }

  start = match routes.resolve(tree, tree.top, from).answer {
    some(:place(place)) if tree.is_folder(place) => place
    else => fail Refusal { message: "--from has to name a folder in the tree" }
  }

  route = routes.resolve(tree, start, path)
  truth = route.answer else fail Refusal { message: "that path leaves the part that was surveyed" }
  watched = places.with_folders_above(route.visited() + [start])
  if disk.find_doubt(tree, start, path, truth, watched) is some(doubt) {
    fail Refusal { message: wording.doubt(doubt) }
  }

  io.write_stdout(explanations.explanation(tree, start, path, route.steps, truth, style))
}

// Returns the exit code, since a file that's skipped doesn't stop the report.
fn report(files: [cli.File]) -> u8 {
  var students = List<Student>(), seen = Set<Identity>(), code: u8 = 0
  for file in files {
    (identity, contents) = record_files.load(file) catch e {
      code = io.report(2, "pathdrill: {e}")
      continue
    }

    if seen.has(identity) { continue }
    seen.add(identity)
    students.push(Student.new(file.text(), contents.answers))
  }

  io.write_stdout(class_reports.report(students))
  code
}

fn run(command: Command) -> u8 {
  claim if command is not :drill(_, _) { io.open_appender never called }

  match command {
    :drill(folder, options) => drill(survey(folder), options)
    :survey(folder) => describe(survey(folder))
    :explain(folder, path, options) =>
      explain(survey(folder), options.from, path, style_of(options.short))
    :report(files) => return report(files)
  }

  0
}

fn main() -> u8 {
  command = cli.read<Command>("pathdrill") catch e { return cli.report(e) }
  run(command) catch e {
    match e {
      Refusal(refusal) => io.report(1, "pathdrill: {system.unquoted_line(refusal.message)}")
      Unusable(failure) => io.report(2, "pathdrill: {failure}")
      supplies.KeepsChanging(_) => io.report(2, "pathdrill: the tree keeps changing")
      io.Error(failure) => io.report(2, "pathdrill: {failure}")
    }
  }
}
