import cli
import io
import ./disk
import ./reports

// Sets questions about the paths and links in a practice tree.
type Command =
  | survey(tree: cli.File)  // say what the tree holds, and which mistakes it can reveal

Command is cli.Cli

fn run(command: Command) -> u8 {
  match command {
    :survey(folder) => io.write_stdout(reports.survey(disk.survey(io.real_path(folder.path()))))
  }

  0
}

fn main() -> u8 {
  command = cli.read<Command>("pathdrill") catch e { return cli.report(e) }
  run(command) catch e { io.report(2, "pathdrill: {e}") }
}
