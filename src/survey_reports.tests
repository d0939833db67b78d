import ./samples

test "each mistake's row counts the questions that reveal it, and those that single it out" {
  pool = [
    ("/t/home/app", "../live/../notes"),
    ("/t/home", "notes/"),
    ("/t/srv", "notes/.."),
  ].filter_map(((start, path)) => Puzzle.of(samples.classroom(), start, path))
  expect coverage(pool) == """
    Mistake                                               Questions  That single it out
    canceling .. against the name before it                       2                   1
    reading a link's target from the working folder               1                   0
    counting the link itself as a folder to climb out of          1                   0
    reading an absolute target as a relative one                  0                   0
    stopping at a link that ends the path                         0                   0
    following only the first link of a chain                      0                   0
    letting .. or a final slash follow a file                     2                   1

    To test the rest, add:
      a link with an absolute target inside the tree
      a link to anything inside the tree
      a link to another link

    """
}

test "shut files are quoted, and in the order of their paths' bytes" {
  shut: Map<Place, FsError> = Map.of_pairs([
    ("/t/\u{e9}", :denied),
    ("/t/{system.decode_file_name([0x80])}", :not_file),
    ("/t/a/b", :not_file),
    ("/t/a-b", :missing),
  ])
  expect shut_files(shut).lines() == [
    "No question ends at /t/a-b: no such file or folder.",
    "No question ends at /t/a/b: not a regular file.",
    `No question ends at $'/t/\x80': not a regular file.`,
    "No question ends at '/t/\u{e9}': permission denied.",
  ]
}
