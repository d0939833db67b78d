import codec
import shlex
import system
import unicode

// Writes a name or a path as it would be typed in bash, so that it can't move the cursor, and so
// that names which differ only in spaces, invisible marks or their Unicode form look different.
pub fn quoted(path: Str) -> Text {
  if is_legible(path) { return shlex.quote(path) }
  "$'{codec.escape_bytes(system.raw_name_bytes(path))}'"
}

fn is_legible(path: Str) -> Bool {
  unicode.nfkc(path) == path and path.char_list().all(is_visible)
}

fn is_visible(char: Char) -> Bool {
  unicode.is_printable(char)
    and not char.is_unsafe_to_print()
    and not unicode.is_default_ignorable(char)
}

test quoted {
  "../a-b/c.txt" => "../a-b/c.txt"
  "notes "       => "'notes '"
  "caf\u{e9}"    => "'caf\u{e9}'"
  "cafe\u{301}"  => `$'cafe\xcc\x81'`
  "a\u{200b}"    => `$'a\xe2\x80\x8b'`
  "a\n\u{1b}[2J" => `$'a\n\x1b[2J'`
}

expect quoted(system.decode_file_name(['a', 0xff])) == `$'a\xff'`
