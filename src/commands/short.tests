// Runs the commands with --short on a simulated machine.
import io
import server/scenarios { CommandResult, read_file, run_command, start_command, write_file }
import ../main { saved_in, wait_for_prompt, with_files, with_plain_tree, with_tree }

fn with_practice_tree(scene: fn()) {
  files: [(Str, [u8])] = [
    ("practice/srv/releases/notes", ""),
    ("practice/srv/releases/v2/app", ""),
    ("practice/srv/releases/logs/today", ""),
    ("practice/etc/app.conf", ""),
    ("practice/my notes/week 1/it's here", ""),
  ]
  with_files(files, scene)
}

test "explain --short writes each place by its last two names" with scenarios {
  with_practice_tree(() => {
    shown = run_command("explain practice srv/releases/v2/../notes --short")
    expect shown.exit_code == 0 and shown.stderr == ""
    expect shown.stdout == """
      From …/practice:
        srv       enters …/practice/srv
        releases  enters …/srv/releases
        v2        enters …/releases/v2
        ..        climbs to …/srv/releases
        notes     is the file …/releases/notes
      That leads to the file …/releases/notes

      """
  })
}

test "explain --short shortens a failed step and the mistakes' answers" with scenarios {
  with_practice_tree(() => {
    shown = run_command("explain practice notes/../logs --from srv/releases --short")
    expect shown.exit_code == 0 and shown.stderr == ""
    expect shown.stdout == """
      From …/srv/releases:
        notes  is the file …/releases/notes
        ..     fails, since …/releases/notes isn't a folder
      That leads to an error: Not a directory
      By canceling .. against the name before it:
        the folder …/releases/logs
      By letting .. or a final slash follow a file:
        the folder …/releases/logs

      """
  })
}

test "explain --short counts the tree's own name, and shortens a missing place" with scenarios {
  with_practice_tree(() => {
    shown = run_command("explain practice ./../gone --from etc --short")
    expect shown.exit_code == 0 and shown.stderr == ""
    expect shown.stdout == """
      From …/practice/etc:
        .     stays in …/practice/etc
        ..    climbs to …/practice
        gone  fails, since there's no …/practice/gone
      That leads to an error: No such file or directory

      """
  })
}

test "explain --short shows a missing name that a mistake would cancel" with scenarios {
  with_plain_tree(() => {
    stdout = """
      From …/practice/srv:
        gone  fails, since there's no …/srv/gone
      That leads to an error: No such file or directory
      By canceling .. against the name before it:
        the file …/srv/notes

      """
    expect run_command("explain practice gone/../notes --from srv --short")
      == CommandResult { stdout }
  })
}

test "explain --short puts the ellipsis outside the quotes" with scenarios {
  with_practice_tree(() => {
    shown = run_command(`explain practice "week 1/it's here/" --from "my notes" --short`)
    expect shown.exit_code == 0 and shown.stderr == ""
    expect shown.stdout == """
      From …/'practice/my notes':
        'week 1'        enters …/'my notes/week 1'
        'it'\\''s here'  is the file …/'week 1/it'\\''s here'
        /               fails, since …/'week 1/it'\\''s here' isn't a folder
      That leads to an error: Not a directory
      By letting .. or a final slash follow a file:
        the file …/'week 1/it'\\''s here'

      """
  })
}

test "survey and report don't take --short" with scenarios {
  with_tree(() => {
    write_file("ana", "")
    refused = run_command("{each("survey /t", "report ana")} --short")
    expect refused.exit_code == 2 and refused.stdout == ""
    expect refused.stderr.contains("unknown option --short")
  })
}

test "--short changes no question, grade, summary or record" with scenarios {
  with_tree(() => {
    io.make_folders("/t/home/app")
    io.save("/t/home/app/run", "")
    (seed, input) = (each(0..3), "a\nb\nc\nd\n".repeat(5))
    whole = run_command("drill /t -n 20 --seed {seed} --record ana", input: input).stdout
    short = run_command("drill /t -n 20 --seed {seed} --record twin --short", input: input).stdout
    expect saved_in("ana").size == 20 and read_file("ana") == read_file("twin")
    expect short.contains("…/") and short.lines().size == whole.lines().size
    for index, line in short.lines() {
      original = whole.lines()[index]
      match line.cut_text("…/") {
        (before, some(after)) =>
          expect original.starts_with("{before}/t/") and original.ends_with(after)
        (_, none) => expect line == original
      }
    }
  })
}

test "--short leaves a withdrawal's place whole" with scenarios {
  with_tree(() => {
    student = start_command("drill /t/srv/app --short")
    wait_for_prompt(student, 1)
    io.save("/t/srv/app/run", "new")
    student.type_text("a\nq\n")
    expect student.wait_for_exit(1m) == 0
    expect student.stdout().contains("withdrawn, since /t/srv/app/run has changed.\n")
  })
}

test "--short leaves a message's place whole" with scenarios {
  with_tree(() => {
    student = start_command("drill /t/srv/app --short")
    wait_for_prompt(student, 1)
    io.remove_tree("/t/srv/app")
    student.type_text("a\n")
    expect student.wait_for_exit(1m) == 2
    expect student.stderr() == "pathdrill: \"/t/srv/app\": no such file or folder\n"
  })
}
