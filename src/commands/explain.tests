// Runs `explain` on a simulated machine.
import server/scenarios { CommandResult, run_command }
import ../main { with_plain_tree, with_tree }

test "explain shows the true route, and where each mistake leads" with scenarios {
  with_tree(() => {
    expect run_command("explain /t live/../notes --from home").stdout == """
      From /t/home:
        live   is a link to ../srv/app, read from /t/home
          ..   climbs to /t
          srv  enters /t/srv
          app  enters /t/srv/app
        ..     climbs to /t/srv
        notes  is the file /t/srv/notes
      That leads to the file /t/srv/notes
      By canceling .. against the name before it:
        the file /t/home/notes
      By counting the link itself as a folder to climb out of:
        an error: No such file or directory

      """
  })
}

test "explain doesn't guess at what's outside the tree" with scenarios {
  with_tree(() => {
    expect run_command("explain /t ../tmp") == CommandResult {
      exit_code: 1,
      stderr: "pathdrill: that path leaves the part that was surveyed\n",
    }

    expect run_command("explain /t . --from home/notes") == CommandResult {
      exit_code: 1,
      stderr: "pathdrill: --from has to name a folder in the tree\n",
    }

    expect run_command("explain /t ''").exit_code == 2
  })
}

test "explain refuses a file that's beside the tree, and a file as the working folder"
    with scenarios {
  with_plain_tree(() => {
    (arguments, message) = each(
      ("../outside", "that path leaves the part that was surveyed"),
      (". --from srv/notes", "--from has to name a folder in the tree"),
    )
    expect run_command("explain practice {arguments}")
      == CommandResult { exit_code: 1, stderr: "pathdrill: {message}\n" }
  })
}
