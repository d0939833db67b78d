// These tests run the real main on a simulated machine.
import server/scenarios { CommandResult, run_command }
import ./samples { put_link }

fn with_tree(scene: fn()) {
  files: [(Str, [u8])] = [("/t/home/notes", ""), ("/t/srv/notes", ""), ("/t/srv/app/run", "")]
  scenarios.run(main, autostart: false, files: files, () => {
    put_link("/t/home/live", "../srv/app")
    scene()
  })
}

test "survey counts what's in the tree" with scenarios {
  with_tree(() => {
    expect run_command("survey /t")
      == CommandResult { stdout: "/t holds 3 folders, 3 files and 1 link.\n" }
  })
}

test "the tree has to be a folder" with scenarios {
  with_tree(() => {
    expect run_command("survey /none")
      == CommandResult { exit_code: 2, stderr: "pathdrill: \"/none\": no such file or folder\n" }
    expect run_command("survey /t/srv/notes")
      == CommandResult { exit_code: 2, stderr: "pathdrill: \"/t/srv/notes\": it isn't a folder\n" }
  })
}
