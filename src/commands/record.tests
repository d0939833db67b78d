// Runs `drill --record` on a simulated machine.
import file_details
import io
import system
import unix { FileInfo }
import server/scenarios {
  CommandResult, becomes_true, read_file, read_file_bytes, run_command, set_disk_fault,
  start_command, write_file,
}
import ../main {
  answer_line, change_everything, questions_in, saved_in, wait_for_prompt, with_files, with_tree,
}
import ../record_files
import ../records
import ../samples { put_link }

test "a new record changes nothing that a drill prints, and gets each answer" with scenarios {
  with_tree(() => {
    if each(true, false) { write_file("ana", "") }
    session = run_command("drill /t -n 3 --seed 1 --record ana", input: "a\nb\nc\n")
    expect session == run_command("drill /t -n 3 --seed 1", input: "a\nb\nc\n")
    expect saved_in("ana") == questions_in(session.stdout)
  })
}

test "a drill counts its own answers, and then all of the record's, from any tree" with scenarios {
  with_tree(() => {
    first = run_command("drill /t/home -n 2 --record ana", input: "a\nb\n").stdout
    io.remove_tree("/t/home")
    second = run_command("drill /t -n 3 --record ana", input: "a\nb\nc\nd\n").stdout
    (earlier, today) = (first.count("Right."), second.count("Right."))
    expect second.contains("Question 1 of 3\n")
    expect second.contains("You got {today} of 3 right.\nIn all, {earlier + today} of 5 right.\n")
  })
}

test "the same seed, tree, record and answers repeat a drill, with new questions" with scenarios {
  with_tree(() => {
    first = run_command("drill /t -n 3 --seed 1 --record ana", input: "a\nb\nc\n")
    write_file("twin", read_file("ana") else panic("no record"))
    second = run_command("drill /t -n 3 --seed 1 --record ana", input: "a\nb\nc\n")
    expect run_command("drill /t -n 3 --seed 1 --record twin", input: "a\nb\nc\n") == second
    expect Set.of(questions_in(first.stdout + second.stdout)).size == 6
  })
}

test "a withdrawn or unanswered question isn't saved" with scenarios {
  with_tree(() => {
    student = start_command("drill /t --record ana")
    wait_for_prompt(student, 1)
    change_everything()
    student.type_text("a\na\nq\n")
    expect student.wait_for_exit(1m) == 0
    asked = questions_in(student.stdout())
    expect asked.size == 3 and saved_in("ana") == [asked[1]]
  })
}

test "a record in the tree, or a file that isn't one, is refused and left alone" with scenarios {
  files: [(Str, [u8])] = [
    ("practice/f", ""),
    ("practice/results/ben", ""),
    ("notes.txt", "Bring the projector on Monday.\n"),
  ]
  with_files(files, () => {
    (name, reason) = each(
      ("practice/results/ana", "a record can't be in the practice tree"),
      ("practice/results/ben", "a record can't be in the practice tree"),
      ("notes.txt", "it isn't a record, or it's damaged"),
    )
    before = read_file(name)
    session = run_command("drill practice --record {name}", input: "a\nq\n")
    expect session.exit_code == 2 and session.stdout == ""
    expect session.stderr == "pathdrill: \"{name}\": {reason}\n"
    expect read_file(name) == before
  })
}

test "a record isn't created for a tree that can't be read" with scenarios {
  with_tree(() => {
    expect run_command("drill /none --record ana").exit_code == 2
    expect read_file("ana") is none
  })
}

test "of several drills that start at once on one record, just one gets it" with scenarios {
  with_tree(() => {
    put_link("/here/alias", "ana")
    students = ["ana", "alias", "./ana"].map(name => start_command("drill /t --record {name}"))
    expect becomes_true(1m, () => students.count(student => student.exit_code() == 2) == 2)
    for student in students {
      if student.exit_code() == 2 {
        expect student.stdout() == ""
        expect student.stderr().ends_with(": another drill is using this record\n")
      } else {
        student.type_text("a\nq\n")
        expect student.wait_for_exit(1m) == 0
      }
    }

    expect saved_in("ana").size == 1
  })
}

test "an answer that can't be saved gets no verdict, and doesn't count" with scenarios {
  with_tree(() => {
    student = start_command("drill /t --record ana")
    student.type_text("a\n")
    wait_for_prompt(student, 2)
    set_disk_fault(each(:full, :error))
    student.type_text("a\n")
    expect student.wait_for_exit(1m) == 2
    expect student.stdout().count("Linux gives") == 1
    expect student.stdout().contains(" of 1 right.\n")
    expect saved_in("ana") == questions_in(student.stdout())[..1]
  })
}

type Meddling = removed | replaced | cut | added_to | moved_in | linked_in | folder_moved_in

test "a record that's meddled with during a drill isn't written to" with scenarios {
  with_tree(() => {
    io.make_folders("/class")
    student = start_command("drill /t --record /class/ana")
    student.type_text("a\n")
    wait_for_prompt(student, 2)
    match each(Meddling.all) {
      :removed => io.remove("/class/ana")
      :replaced => io.save("/class/ana", io.read("/class/ana"))
      :cut => io.open_to_write("/class/ana").resize(0)
      :added_to => io.open_to_write("/class/ana").add("more")
      :moved_in => io.rename("/class/ana", "/t/ana")
      :linked_in => file_details.make_hard_link("/class/ana", "/t/ana")
      :folder_moved_in => {
        io.rename("/class", "/t/class")
        put_link("/class", "t/class")
      }
    }

    before = ["/class/ana", "/t/ana"].map(name => io.stat(system.any_path(name)))
    scenarios.wait(1s)
    student.type_text("a\n")
    expect student.wait_for_exit(1m) == 2
    expect student.stdout().count("Linux gives") == 1
    expect student.stdout().contains(" of 1 right.\n")
    expect ["/class/ana", "/t/ana"].map(name => io.stat(system.any_path(name))) == before
  })
}

fn graded_in(session: CommandResult) -> Int { session.stdout.count("Linux gives") }

// The questions of a drill with `-n 2`, apart from those that were withdrawn.
fn not_withdrawn_in(session: CommandResult) -> List<Text> {
  screens = session.stdout.split_text(" of 2\n\n").list()
  questions_in(screens.filter(screen => not screen.contains("is withdrawn")).join(""))
}

// README.md gives this gap: a power cut in a record's first save can zero its heading, and the
// record is then refused. There was no answer to lose.
fn is_first_save_torn(session: CommandResult, earlier: [Text]) -> Bool {
  has_zeros = (read_file_bytes("ana") else []).first_items(records.heading.size + 1).has(0)
  earlier.is_empty() and session.exit_code == 137 and graded_in(session) == 0 and has_zeros
}

// A summary counts the answers that were added to the record. README.md gives the one gap: if the
// disk fails both tries to take an answer back, it may stay uncounted, and the student is told.
fn count_for_summary(session: CommandResult, added: Int) -> Int {
  if session.stderr.contains(record_files.not_taken_back) { graded_in(session) } else { added }
}

test "whatever fails, the record has each answer whose verdict was seen" with scenarios {
  with_tree(() => {
    if each(some("\n"), some(""), none) is some(line_end) {
      write_file("ana", "{records.heading}\n{answer_line("/notes")}{line_end}")
    }

    earlier = saved_in("ana")
    session = simulate(() => run_command("drill /t -n 2 --seed 2 --record ana", input: "a\nb\n"))
    if is_first_save_torn(session, earlier) { return }

    // It has one more if the drill was stopped after a save, or couldn't print the verdict.
    saved = saved_in("ana")
    added = saved.size - earlier.size
    expect graded_in(session) <= added <= graded_in(session) + 1
    expect saved == (earlier + not_withdrawn_in(session)).first_items(saved.size)
    if session.stdout.cut_text("You got ").1 is some(summary) {
      expect summary[1..].starts_with(" of {count_for_summary(session, added)} right.")
    }

    next = run_command("drill /t -n 1 --seed 3 --record ana", input: "a\n")
    scenarios.power_loss()
    expect next.exit_code == 0 and saved_in("ana") == saved + questions_in(next.stdout)
  })
}

// A replay names a call by its number, which moves whenever the drill looks up one more file. So
// this rehearses a drill of one answer, and counts. Its last two calls of `FileInfo.stat` are the
// Appender's looks at the record's name: one after the write, and one after the sync.
fn stat_call_after_first_write() -> Int {
  (record, calls_before) = (read_file("ana") else panic("no record"), FileInfo.stat.calls.size)
  expect run_command("drill /t -n 1 --seed 2 --record ana", input: "a\n").exit_code == 0
  calls = FileInfo.stat.calls.size - calls_before
  write_file("ana", record)
  calls - 1
}

test "an answer whose write fails is taken back at the second try, or else the student is told"
    with scenarios {
  with_tree(() => {
    kept = "{records.heading}\n{answer_line("/notes")}\n"
    write_file("ana", kept)

    // The write fails once its line is in the file. The Appender's try at taking that back begins
    // with the drill's second `Disk.size`, and the drill's own try with the next `FileInfo.stat`.
    call = stat_call_after_first_write()
    var faults = "error(FileInfo.stat, {call}, failed(other)), error(Disk.size, 2, failed(other))"
    fails_again = each(false, true)
    if fails_again {
      faults += ", error(FileInfo.stat, {call + 1}, failed(other))"
    }

    session = simulate(
      replay: faults,
      () => run_command("drill /t -n 2 --seed 2 --record ana", input: "a\nb\n"),
    )
    expect session.exit_code == 2 and session.stdout.contains("You got 0 of 0 right.\n")
    expect (read_file("ana") != kept) == fails_again
    expect session.stderr.starts_with("{record_files.not_taken_back}\n") == fails_again
  })
}
