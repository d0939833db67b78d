stet 55 sha384:26ddffcae810c9e652173bd82c143449b901fbec22662ef3d37be99e9c436ea6b13803723d2f2c6d0cbd96cded67af8a

// All that this program may access. If its code needs more, stet check says what to add.
limits src/main.stet
  // Under a narrower limit the runtime resolves links itself, and the kernel never sees the path
  // that a student was asked about. Answers have to be confirmed by the kernel.
  may read anything
  // `$--record` would have the same effect on reads, so main's claims keep writes to the record.
  may edit anything
  only src/record_files may use files except files.read
  only src/disk may use system.any_path
