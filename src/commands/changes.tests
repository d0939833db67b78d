// Changes the tree while `drill` runs on a simulated machine.
import io
import system { Disk }
import server/scenarios { becomes_true, main_host, start_command }
import ../main { change_everything, questions_in, wait_for_prompt, with_tree }
import ../samples { put_link }

test "a change withdraws every student's open question, and the drills go on" with scenarios {
  with_tree(() => {
    students = [start_command("drill /t -n 1"), start_command("drill /t -n 1")]
    for student in students { wait_for_prompt(student, 1) }
    change_everything()
    for student in students { student.type_text("a\n") }
    for student in students {
      wait_for_prompt(student, 2)
      expect student.stdout().contains("This question is withdrawn, since /t/")
      expect not student.stdout().contains("Linux gives")
      expect student.stdout().count("Question 1 of 1\n") == 2

      student.type_text("a\n")
      expect student.wait_for_exit(1m) == 0
      expect student.stdout().contains(" of 1 right. 1 question was withdrawn.\n")
    }
  })
}

test "an answer that can't be confirmed is withdrawn, and isn't scored" with scenarios {
  with_tree(() => {
    student = start_command("drill /t/srv/app -n 1")
    wait_for_prompt(student, 1)
    main_host().edit_disk(disk => disk.denied = ["/t/srv/app/run"])
    student.type_text("a\n")
    expect student.wait_for_exit(1m) == 0

    // Every other question needs that file too.
    expect student.stdout().ends_with("""
      This question is withdrawn, since the answer couldn't be confirmed (access is denied).

      There are no more questions to ask about this tree.
      You got 0 of 0 right. 1 question was withdrawn.

      """)
  })
}

test "an answer that no longer opens is withdrawn, though nothing seems to have changed"
    with scenarios {
  with_tree(() => {
    student = start_command("drill /t -n 1 --seed 1")
    wait_for_prompt(student, 1)
    Disk.open.answer_next(:failed(:denied))
    student.type_text("a\nq\n")
    expect student.wait_for_exit(1m) == 0
    expect student.stdout().contains("since the answer couldn't be confirmed (access is denied).")
    expect student.stdout().ends_with("You got 0 of 0 right. 1 question was withdrawn.\n")
  })
}

test "no question comes back after a new survey, whether it was graded or withdrawn"
    with scenarios {
  with_tree(() => {
    // This folder has so few questions that a forgotten one would soon come up again.
    student = start_command("drill /t/srv/app -n 100 --seed {each(0..3)}")
    wait_for_prompt(student, 1)
    student.type_text("a\n")
    wait_for_prompt(student, 2)
    io.save("/t/srv/app/run", "new")
    io.save("/t/srv/app/added", "")
    student.type_text("a\n".repeat(100))
    expect student.wait_for_exit(1m) == 0

    // Each of the two files is asked about with /, /.., /../run and /../added after it.
    asked = questions_in(student.stdout())
    expect asked.size == 8 and Set.of(asked).size == 8
    expect student.stdout().contains(" of 7 right. 1 question was withdrawn.\n")
  })
}

test "a question whose files have already changed is passed over silently" with scenarios {
  with_tree(() => {
    for name in ["one", "two"] { io.save("/t/srv/app/{name}", "") }
    student = start_command("drill /t/srv/app -n 100")
    wait_for_prompt(student, 1)
    for name in ["one", "two", "run"] {
      if not student.stdout().contains("    {name}\n") { io.remove("/t/srv/app/{name}") }
    }

    io.save("/t/srv/app/added", "")
    student.type_text("a\n".repeat(100))
    expect student.wait_for_exit(1m) == 0
    expect student.stdout().contains(" of {questions_in(student.stdout()).size} right.\n")
    expect student.stdout().contains("open  added/\n")  // Only a new survey could find this.
  })
}

type Outage = removed | shut | moved_out

test "however a tree is out of use for two seconds, all its questions are still asked"
    with scenarios {
  with_tree(() => {
    (outage, length) = (each(Outage.all), each(100ms, 1s, 2s))
    student = start_command("drill /t/srv/app -n 100")
    wait_for_prompt(student, 1)
    match outage {
      :removed => io.remove("/t/srv/app/run")
      :shut => main_host().edit_disk(disk => disk.denied = ["/t/srv/app/run"])
      :moved_out => io.rename("/t/srv/app/run", "/t/run")
    }

    student.type_text("a\n")
    scenarios.wait(length)
    match outage {
      :removed => io.save("/t/srv/app/run", "")
      :shut => main_host().edit_disk(disk => disk.denied = [])
      :moved_out => io.rename("/t/run", "/t/srv/app/run")
    }

    expect becomes_true(1s, () => student.stdout().count("Your answer (") == 2)
    student.type_text("a\n".repeat(100))
    expect student.wait_for_exit(1m) == 0
    expect student.stdout().contains(" of 2 right. 1 question was withdrawn.\n")
  })
}

// Adds an empty folder, which brings no question, and at once takes it away again.
fn stir(time: Duration) {
  ends = Clock.monotonic() + time
  while Clock.monotonic() < ends {
    io.make_folders("/t/srv/app/brief")
    io.remove("/t/srv/app/brief")
    scenarios.wait(100ms)
  }
}

test "the first question waits for a tree that's being filled" with scenarios {
  with_tree(() => {
    io.remove("/t/srv/app/run")
    student = start_command("drill /t/srv/app")
    stir(each(100ms, 2s, 9.5s))
    io.save("/t/srv/app/run", "")
    expect becomes_true(1s, () => student.stdout().contains("Question 1 of 10\n"))
  })
}

test "a search gives up after ten seconds of changes, with a summary if a question was shown"
    with scenarios {
  with_tree(() => {
    was_shown = each(true, false)
    if not was_shown { io.remove("/t/srv/app/run") }
    student = start_command("drill /t/srv/app")
    if was_shown {
      wait_for_prompt(student, 1)
      io.remove("/t/srv/app/run")
      student.type_text("a\n")
    }

    stir(9.7s)
    expect student.exit_code() is none
    stir(800ms)
    expect student.exit_code() == 2 and student.stderr() == "pathdrill: the tree keeps changing\n"
    if was_shown {
      expect student.stdout()
        .ends_with("has changed.\n\nYou got 0 of 0 right. 1 question was withdrawn.\n")
    } else {
      expect student.stdout() == ""
    }
  })
}

test "a log that keeps changing doesn't hide that the questions have run out" with scenarios {
  with_tree(() => {
    student = start_command("drill /t/srv/app")
    wait_for_prompt(student, 1)
    log = io.open_to_write("/t/srv/app/run")
    for _ in 0..50 {
      log.add(".")
      if student.exit_code() is none { student.type_text("a\n") }
      scenarios.wait(100ms)
    }

    expect student.exit_code() == 0 and student.stdout().contains("There are no more questions")
  })
}

test "a student still gets their results if the tree is removed" with scenarios {
  with_tree(() => {
    student = start_command("drill /t")
    student.type_text("a\n")
    wait_for_prompt(student, 2)
    io.remove_tree("/t")
    student.type_text("a\n")
    expect student.wait_for_exit(1m) == 2
    expect student.stdout().contains(" of 1 right. 1 question was withdrawn.\n")
    expect student.stderr() == "pathdrill: \"/t\": no such file or folder\n"
  })
}

test "a drill ends if a link takes the place of the tree or of a folder above it" with scenarios {
  with_tree(() => {
    moved = each("/t/srv/app", "/t/srv", "/t")
    student = start_command("drill /t/srv/app")
    wait_for_prompt(student, 1)
    io.rename(system.any_path(moved), "/moved")
    put_link(moved, "/moved")
    student.type_text("a\n")
    expect student.wait_for_exit(1m) == 2
    expect student.stdout().ends_with("You got 0 of 0 right. 1 question was withdrawn.\n")
    expect student.stderr() == "pathdrill: \"{moved}\": it isn't a folder\n"
  })
}
