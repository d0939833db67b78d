// These tests run the real main on a simulated machine.
import server/scenarios { CommandResult, run_command }
import ./samples { put_link }

fn with_tree(scene: fn()) {
  files: [(Str, [u8])] = [("/t/home/notes", ""), ("/t/srv/notes", ""), ("/t/srv/app/run", "")]
  scenarios.run(main, autostart: false, files: files, () => {
    put_link("/t/home/live", "../srv/app")
    scene()
  })
}

test "survey counts what's in the tree, and says what it lacks" with scenarios {
  with_tree(() => {
    report = run_command("survey /t")
    expect report.exit_code == 0 and report.stderr == ""
    expect report.stdout.starts_with("/t holds 3 folders, 3 files and 1 link.\n")
    expect report.stdout.ends_with("""
      To test the rest, add:
        a link with an absolute target inside the tree
        a link to another link

      """)
  })
}

test "the tree has to be a folder" with scenarios {
  with_tree(() => {
    expect run_command("survey /none")
      == CommandResult { exit_code: 2, stderr: "pathdrill: \"/none\": no such file or folder\n" }
    expect run_command("survey /t/srv/notes")
      == CommandResult { exit_code: 2, stderr: "pathdrill: \"/t/srv/notes\": it isn't a folder\n" }
  })
}

test "explain shows the true route, and where each mistake leads" with scenarios {
  with_tree(() => {
    expect run_command("explain /t live/../notes --from home").stdout == """
      From /t/home:
        live   is a link to ../srv/app, read from /t/home
          ..   climbs to /t
          srv  enters /t/srv
          app  enters /t/srv/app
        ..     climbs to /t/srv
        notes  is the file /t/srv/notes
      That leads to the file /t/srv/notes
      By canceling .. against the name before it:
        the file /t/home/notes
      By counting the link itself as a folder to climb out of:
        an error: No such file or directory

      """
  })
}

test "explain doesn't guess at what's outside the tree" with scenarios {
  with_tree(() => {
    expect run_command("explain /t ../tmp") == CommandResult {
      exit_code: 1,
      stderr: "pathdrill: that path leaves the part that was surveyed\n",
    }

    expect run_command("explain /t . --from home/notes") == CommandResult {
      exit_code: 1,
      stderr: "pathdrill: --from has to name a folder in the tree\n",
    }

    expect run_command("explain /t ''").exit_code == 2
  })
}
