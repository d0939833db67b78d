// Runs `drill` on a simulated machine, in a tree that stays as it is.
import io
import server/scenarios { CommandResult, run_command }
import ../main { with_plain_tree, with_tree }

test "a drill grades as many answers as were asked for, and a seed repeats it" with scenarios {
  with_tree(() => {
    session = run_command("drill /t -n 3 --seed 1", input: "a\nwhat?\n\nB\nc\nd\n")
    expect session.exit_code == 0 and session.stderr == ""
    expect session.stdout.count("Your answer (") == 5
    expect session.stdout.count("Linux gives") == 3
    expect session.stdout.contains("You got {session.stdout.count("Right.")} of 3 right.\n")
    expect run_command("drill /t -n 3 --seed 1", input: "a\nwhat?\n\nB\nc\n") == session
  })
}

test "a student can stop early" with scenarios {
  with_tree(() => {
    for input in ["a\nq\nb\n", "a"] {
      session = run_command("drill /t", input: input)
      expect session.exit_code == 0 and session.stdout.contains(" of 1 right.\n")
    }
  })
}

test "a small tree runs out of questions, and an empty one has none" with scenarios {
  with_tree(() => {
    session = run_command("drill /t/srv/app", input: "a\n".repeat(10))
    expect session.exit_code == 0 and session.stdout.contains("There are no more questions")

    io.make_folders("/empty")
    expect run_command("drill /empty") == CommandResult {
      exit_code: 1,
      stderr: "pathdrill: no question could be set and confirmed. Try `pathdrill survey`\n",
    }

    expect run_command("drill /t -n 0").exit_code == 2
  })
}

test "a drill's tree has to be a folder" with scenarios {
  with_plain_tree(() => {
    session = run_command("drill practice/srv/notes", input: "a\n")
    expect session.exit_code == 2 and session.stdout == ""
    expect session.stderr.ends_with("/practice/srv/notes\": it isn't a folder\n")
  })
}
