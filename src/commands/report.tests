// Runs `report` on a simulated machine, and tries it and `drill` on records that were edited.
import file_details
import server/scenarios { CommandResult, read_file, run_command, start_command, write_file }
import ../main {
  answer_line, record_line, questions_in, saved_in, wait_for_prompt, with_files, with_tree,
}
import ../samples { put_link }

const empty_table = """

  Mistake                                               Tested  Likely  Possible  Since corrected
  canceling .. against the name before it                    0       0         0                0
  reading a link's target from the working folder            0       0         0                0
  counting the link itself as a folder to climb out of       0       0         0                0
  reading an absolute target as a relative one               0       0         0                0
  stopping at a link that ends the path                      0       0         0                0
  following only the first link of a chain                   0       0         0                0
  letting .. or a final slash follow a file                  0       0         0                0

  """

fn table_for_canceling(likely: Int, possible: Int) -> Text {
  empty_table.replace(
    "before it                    0       0         0",
    "before it                    1       {likely}         {possible}",
  )
}

fn write_record(name: Str, lines: [Text]) {
  write_file(name, "%pathdrill record 1\n{lines.join("\n")}\n")
}

// A record's line for a student who took a file for a folder.
fn slash_line(start: Str, file: Str, top: Str = "/p") -> Text {
  place = "{start}/{file}"
  record_line(start, "{file}/", "not_folder", [("file_as_folder", place)], place, top)
}

test "report gives each student's findings, and then the class's" with scenarios {
  with_files([], () => {
    (v1, memo) = ("/p/srv/releases/v1", "/p/home/ana/memo")
    write_record("first", [
      answer_line("/notes"),
      answer_line("/logs"),
      answer_line("", is_right: true),
      record_line("/p/srv", "current/../v1", v1, [("cancels_parent", "missing")], v1),
    ])
    write_record("second", [
      slash_line("/p/srv", "notes"),
      slash_line("/p/etc", "app.conf"),
      record_line("/p/home/ana", "memo", "/p/home/ana/notes", [("stops_at_link", memo)], memo),
    ])
    stdout = """
      first: 2 of 4 right.
        Since corrected (2 of 4): canceling .. against the name before it
      second: 0 of 3 right.
        Possible (1 of 1): stopping at a link that ends the path
        Likely (2 of 2): letting .. or a final slash follow a file
          pathdrill explain /p app.conf/ --from /p/etc

      Mistake                                               Tested  Likely  Possible  Since corrected
      letting .. or a final slash follow a file                  1       1         0                0
      stopping at a link that ends the path                      1       0         1                0
      canceling .. against the name before it                    1       0         0                1
      reading a link's target from the working folder            0       0         0                0
      counting the link itself as a folder to climb out of       0       0         0                0
      reading an absolute target as a relative one               0       0         0                0
      following only the first link of a chain                   0       0         0                0

      """
    expect run_command("report first second") == CommandResult { stdout }
  })
}

test "report blames two mistakes for the answers that they share, until one is singled out"
    with scenarios {
  with_files([], () => {
    misreadings: [(Str, Str)] = [
      ("target_from_working_folder", "missing"),
      ("target_from_inside_link", "missing"),
      ("stops_at_link", "/p/home/ana/app"),
      ("follows_one_link", "/p/srv/current"),
    ]
    alike = ["/p/home/ana/logs", "/p/home/ana/work"].map(start => {
      record_line(start, "../app", "/p/srv/releases/v2", misreadings, "missing")
    })

    telling = record_line(
      "/p/home",
      "ana/memo",
      "/p/home/ana/notes",
      [("target_from_working_folder", "missing"), ("stops_at_link", "/p/home/ana/memo")],
      "missing",
    )
    write_record("shared", alike)
    write_record("settled", alike + [telling])
    stdout = """
      shared: 0 of 2 right.
        Possible (2 of 2): reading a link's target from the working folder
        Possible (2 of 2): counting the link itself as a folder to climb out of
      settled: 0 of 3 right.
        Likely (3 of 3): reading a link's target from the working folder
          pathdrill explain /p ana/memo --from /p/home

      Mistake                                               Tested  Likely  Possible  Since corrected
      reading a link's target from the working folder            2       1         1                0
      counting the link itself as a folder to climb out of       2       0         1                0
      canceling .. against the name before it                    0       0         0                0
      reading an absolute target as a relative one               0       0         0                0
      stopping at a link that ends the path                      2       0         0                0
      following only the first link of a chain                   2       0         0                0
      letting .. or a final slash follow a file                  0       0         0                0

      """
    expect run_command("report shared settled") == CommandResult { stdout }
  })
}

test "report's command is for the latest answer's own tree, and is safe to paste" with scenarios {
  with_files([], () => {
    write_record("rec", [
      slash_line("/p/srv", "notes"),
      slash_line("/my tree", "-old/week 1", top: "/my tree"),
    ])
    stdout = """
      rec: 0 of 2 right.
        Likely (2 of 2): letting .. or a final slash follow a file
          pathdrill explain '/my tree' --from '/my tree' -- '-old/week 1/'

      Mistake                                               Tested  Likely  Possible  Since corrected
      letting .. or a final slash follow a file                  1       1         0                0
      canceling .. against the name before it                    0       0         0                0
      reading a link's target from the working folder            0       0         0                0
      counting the link itself as a folder to climb out of       0       0         0                0
      reading an absolute target as a relative one               0       0         0                0
      stopping at a link that ends the path                      0       0         0                0
      following only the first link of a chain                   0       0         0                0

      """
    expect run_command("report rec") == CommandResult { stdout }
  })
}

test "report lists a record once, under the first of its names" with scenarios {
  files: [(Str, [u8])] = [("ben", ""), ("ana lee", "")]
  with_files(files, () => {
    put_link("/here/soft", "ben")
    file_details.make_hard_link("ana lee", "hard")
    expect run_command("report ben 'ana lee' {each("./ben", "soft hard")}")
      == CommandResult { stdout: "ben: 0 of 0 right.\n'ana lee': 0 of 0 right.\n{empty_table}" }
    expect read_file("ben") == "" and read_file("ana lee") == ""
  })
}

test "report names and skips what it can't use" with scenarios {
  files: [(Str, [u8])] = [("notes.txt", "Bring the projector on Monday.\n"), ("class/ana", "")]
  with_files(files, () => {
    expect run_command("report notes.txt class/ana class/nobody") == CommandResult {
      exit_code: 2,
      stdout: "class/ana: 0 of 0 right.\n{empty_table}",
      stderr: """
        pathdrill: "notes.txt": it isn't a record, or it's damaged
        pathdrill: "class/nobody": no such file or folder

        """,
    }

    expect read_file("class/nobody") is none
    expect run_command("report class") == CommandResult {
      exit_code: 2,
      stdout: empty_table,
      stderr: "pathdrill: \"class\": it's a folder\n",
    }

    expect run_command("report").exit_code == 2
  })
}

test "report keeps up with drills that are running" with scenarios {
  with_tree(() => {
    students = ["ana", "ben"].map(name => start_command("drill /t --record {name}"))
    for answered in 0..3 {
      for student in students { wait_for_prompt(student, answered + 1) }
      shown = run_command("report ana ben")
      expect shown.exit_code == 0 and shown.stdout.count(" of {answered} right.\n") == 2
      for student in students { student.type_text("a\n") }
    }
  })
}

test "an edited record keeps its whole answers, in a report and after a save" with scenarios {
  with_tree(() => {
    (notes, logs, right) = (answer_line("/notes"), answer_line("/logs"), answer_line("", true))
    canceling = "canceling .. against the name before it\n"
    likely = "{canceling}    pathdrill explain /p current/../logs --from /p/srv\n{table_for_canceling(1, 0)}"
    (edited, report) = each(
      ("%pathdrill record 1\n{notes}\n{logs}", "rec: 0 of 2 right.\n  Likely (2 of 2): {likely}"),
      (
        "%pathdrill record 1\r\n{notes}\r\n\r\n{right}\r\n{logs}\r\n\r\n",
        "rec: 1 of 3 right.\n  Likely (2 of 3): {likely}",
      ),
      (
        "%pathdrill record 1\n\n{notes}\n\n{logs.trim_suffix("\}")}",
        "rec: 0 of 1 right.\n  Possible (1 of 1): {canceling}{table_for_canceling(0, 1)}",
      ),
    )
    write_file("rec", edited)
    expect run_command("report rec") == CommandResult { stdout: report }

    before = saved_in("rec")
    session = run_command("drill /t -n {each(1, 2)} --record rec", input: "a\na\n")
    expect session.exit_code == 0 and saved_in("rec") == before + questions_in(session.stdout)
  })
}

test "a record with a bad line is refused, with the number of the first" with scenarios {
  with_tree(() => {
    (notes, logs, right) = (answer_line("/notes"), answer_line("/logs"), answer_line("", true))
    bad = "%pathdrill record 1\n{notes}\n\nabsent on Monday\n{logs}\nlate\n"
    write_file("bad", bad)
    write_file("rec", "%pathdrill record 1\n{right}\n\n")
    stderr = "pathdrill: \"bad\": it isn't a record, or it's damaged at line 4\n"
    expect run_command("report bad rec") == CommandResult {
      exit_code: 2,
      stdout: "rec: 1 of 1 right.\n{table_for_canceling(0, 0)}",
      stderr,
    }

    expect run_command("drill /t --record bad", input: "a\n")
      == CommandResult { exit_code: 2, stderr }
    expect read_file("bad") == bad
  })
}

test "report ignores a power cut's zeros at a record's end, but not a note there" with scenarios {
  with_files([], () => {
    (notes, right) = (answer_line("/notes"), answer_line("", is_right: true))
    write_record("cut", [notes, right, "\u{0}".repeat(12) + `"}}}`])
    write_file("noted", "%pathdrill record 1\n{notes}\nlate")
    finding = "Possible (1 of 2): canceling .. against the name before it"
    expect run_command("report cut noted") == CommandResult {
      exit_code: 2,
      stdout: "cut: 1 of 2 right.\n  {finding}\n{table_for_canceling(0, 1)}",
      stderr: "pathdrill: \"noted\": it isn't a record, or it's damaged at line 3\n",
    }
  })
}
