// Reads students' records, and adds to them. No other module changes a file.
import cli
import file_details
import io
import unix { Metadata }
import ./diagnosis { Response }
import ./disk
import ./records { Contents, End, Graded }
import ./trees { Identity, Tree }

pub table Problem | message: LogLine {
  in_tree         | "a record can't be in the practice tree"
  may_be_linked   | "it has another name, which may be in a part of the tree that couldn't be read"
  not_record      | "it isn't a record, or it's damaged"
  in_use          | "another drill is using this record"
}

pub const not_taken_back =
  "pathdrill: the last answer couldn't be taken back, and may count next time"

pub data Unusable { name: Text, problem: Problem, line: Int? = none }

pub Unusable is Shown {
  fn text(self) -> LogLine {
    line = @line else return "{@name}: {@problem.message}"
    "{@name}: {@problem.message} at line {line}"
  }
}

// A record that one drill holds. No other can have it until this is dropped, or the drill is
// killed.
pub type Record {
  file: cli.File,
  log: io.Appender,
  end: End,
  pub readonly earlier: List<Response>,  // the answers that it had when it was opened
}

// Creates the file if it's missing, and otherwise leaves it as it is.
pub fn Record.open(tree: Tree, file: cli.File) -> Record {
  claim before io.open_appender(path, _, _, _) {
    identical(path, file.path())
      and last disk.find_overlap(surveyed, name) returned none
      and identical(surveyed, tree)
      and name == file.text()
  }

  claim io.Appender.add never called and io.Appender.cut_to never called

  refuse_overlap(tree, file)
  log = io.open_appender(file.path(), wait: 0s) catch io.Error { reason: :busy, .. } {
    fail Unusable { name: file.text(), problem: :in_use }
  }

  contents = read(log.file, file.text())
  Record { file, log, end: contents.end, earlier: contents.responses() }
}

// Once this returns, the answer survives a kill or a power cut.
pub fn Record.save(edit self, tree: Tree, response: Response) {
  // A save that succeeds has added this answer's line, and then synced it.
  claim io.Appender.add.calls.size <= 1
  claim before io.Appender.add(_, line) {
    line == (old @end).addition(Graded { top: tree.top, response }).bytes
  }

  claim before io.Appender.sync(_) { io.Appender.add returned _ }
  claim if succeeds { io.Appender.sync returned _ }

  // No earlier answer is ever cut off, whether or not this save succeeds.
  claim before io.Appender.cut_to(_, size) { size == (old @end).offset }
  claim if succeeds { @end.offset == @log.size and @end.offset > (old @end).offset }

  // Nothing is written until the file has again been found to be outside the tree.
  claim before io.Appender.add(_, _) { io.Appender.cut_to returned _ }
  claim before io.Appender.cut_to(_, _) {
    last disk.find_overlap(_, name) returned none and name == (old @file).text()
  }

  @check_before_writing(tree)
  @write(@end.addition(Graded { top: tree.top, response }))
  @end = records.after_line(@log.size)
}

// Fails if the file has been meddled with since the last save, or is now in the tree.
fn Record.check_before_writing(self, tree: Tree) {
  held = file_details.metadata_of(@log.file)
  if not @is_as_left(held) { fail @log.file.error(:changed) }

  // Only a new survey can show whether a hard link has been put in the tree during the drill.
  if held.links > 1 {
    refuse_overlap(disk.survey(tree.top), @file)
  } else {
    refuse_overlap(tree, @file)
  }
}

// Whether the record's name still leads to the file that's held, and that has its old size. The
// Appender would only notice otherwise after writing, by when the file might be in the tree.
fn Record.is_as_left(self, held: Metadata) -> Bool {
  named = file_details.metadata(@file.path(), follow: true)
  named is some(found) and found.is_same_file(held) and found.size == @log.size
}

// Puts an addition at the record's end and syncs it, or else takes it back.
fn Record.write(edit self, addition: Str) {
  @log.cut_to(@end.offset)  // A crash may have left part of a line.
  {
    @log.add(addition)
    @log.sync()
  } catch e {
    if e.reason is not :changed { @take_back() }
    fail e
  }
}

// The Appender has tried this once already. If it failed, the line may be whole, and would count
// next time.
fn Record.take_back(edit self) {
  @log.cut_to(@end.offset) catch _ { io.print_error(not_taken_back) }
}

fn refuse_overlap(tree: Tree, file: cli.File) {
  overlap = disk.find_overlap(tree, file.text()) catch e { fail io.error(file.path(), e.reason) }
  match overlap {
    some(:in_tree) => fail Unusable { name: file.text(), problem: :in_tree }
    some(:may_be_linked) => fail Unusable { name: file.text(), problem: :may_be_linked }
    none => {}
  }
}

// This takes no lock, so it neither waits for a drill nor keeps one from starting.
pub fn load(file: cli.File) -> (Identity, Contents) {
  opened = file_details.open_regular_file(file.path()) catch e {
    fail io.error(file.path(), e.reason)  // Its own failure doesn't spell the name as it was typed.
  }

  (disk.identity_of(file_details.metadata_of(opened)), read(opened, file.text()))
}

fn read(opened: io.File, name: Str) -> Contents {
  // Some other file may be too large to read whole, and its start is enough to refuse it.
  start = opened.read_exact(0, records.heading.size)
  if start is some(bytes) and bytes != records.heading.bytes {
    fail Unusable { name, problem: :not_record }
  }

  saved = opened.read_all()
  records.parse(saved) catch e {
    fail Unusable { name, problem: :not_record, line: e.bad_line }
  }
}
