// Runs `survey` on a simulated machine.
import file_details
import io
import server/scenarios { CommandResult, run_command }
import ../main { with_tree }
import ../samples { put_link }

test "survey counts what's in the tree, and says what it lacks" with scenarios {
  with_tree(() => {
    report = run_command("survey /t")
    expect report.exit_code == 0 and report.stderr == ""
    expect report.stdout.starts_with("/t holds 3 folders, 3 files and 1 link.\n")
    expect report.stdout.ends_with("""
      To test the rest, add:
        a link with an absolute target inside the tree
        a link to another link

      """)
  })
}

test "survey names a part that it couldn't read, with its odd name quoted" with scenarios {
  with_tree(() => {
    io.make_folders("/t/\u{1b}[2J")
    file_details.chmod("/t/\u{1b}[2J", 0o000)
    expect run_command("survey /t").stdout.lines()[1]
      == `Couldn't read $'/t/\x1b[2J': access is denied.`
  })
}

test "survey doesn't count questions that Linux wouldn't confirm" with scenarios {
  with_tree(() => {
    io.make_folders("/u/a/shut")
    put_link("/u/link", "a/shut")
    file_details.chmod("/u/a/shut", 0o644)  // It can be listed, but link/.. is denied.
    report = run_command("survey /u").stdout
    expect report.contains("add:\n  a link to a folder that has a different parent\n")
  })
}

test "survey names unread parts, then shut files, then links that leave and come back"
    with scenarios {
  with_tree(() => {
    put_link("/way", "t")
    put_link("/t/home/a b", "/way/srv/app/run")
    put_link("/t/home-", "../way")
    put_link("/t/home/inside", "../../t/srv/app/run")

    // Only a look into the folder that can't be listed shows that this one leaves.
    put_link("/t/home/far", "../srv/app/hidden")
    put_link("/t/srv/app/hidden", "/way/home/notes")
    file_details.chmod("/t/srv/app", 0o111)
    file_details.chmod("/t/srv/notes", 0o000)

    report = run_command("survey /t")
    advice = "Link straight there to get questions on it."
    expect report.exit_code == 0
      and report.stdout.lines()[1..7] == [
        "Couldn't read /t/srv/app: access is denied.",
        "No question ends at /t/srv/notes: permission denied.",
        "/t/home- leaves the tree and comes back to /t. {advice}",
        "'/t/home/a b' leaves the tree and comes back to /t/srv/app/run. {advice}",
        "/t/home/far leaves the tree and comes back to /t/home/notes. {advice}",
        "",
      ]
  })
}

test "the tree has to be a folder" with scenarios {
  with_tree(() => {
    expect run_command("survey /none")
      == CommandResult { exit_code: 2, stderr: "pathdrill: \"/none\": no such file or folder\n" }
    expect run_command("survey /t/srv/notes")
      == CommandResult { exit_code: 2, stderr: "pathdrill: \"/t/srv/notes\": it isn't a folder\n" }
  })
}
