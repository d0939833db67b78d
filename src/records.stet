// What a student's record holds: a heading, and then a line of JSON for each graded answer.
import json { Json }
import ./diagnosis { Response }
import ./places { Place }

// A crash can leave just the start of this, so it begins as nobody's own notes would.
pub const heading = "%pathdrill record 1\n"

// The response has every reading's answer, so it means the same whatever becomes of its tree.
pub data Graded { top: Place, response: Response }

pub Graded is Json { is_saved = true }

claim every graded: Graded { json.try_decode<Graded>(json.encode(graded)) == graded }

// `end` is where the last whole line ends.
pub data Contents { answers: List<Graded> = [], end: Size = 0 }

pub fn Contents.responses(self) -> List<Response> { @answers.map(graded => graded.response) }

// Returns what to add for one more answer, to a record whose whole lines end at `end`.
pub fn addition(end: Size, graded: Graded) -> Text {
  "{if end == 0 { heading } else { "" }}{json.encode(graded)}\n"
}

// Returns none if it isn't a record. A last line that was only partly written is left out.
pub fn parse(saved: [u8]) -> Contents? {
  if heading.bytes.starts_with(saved) and saved.size < heading.size { return Contents {} }

  var rest = try saved.strip_prefix(heading), answers = List<Graded>()
  while rest.cut('\n') is (line, some(after)) {
    // A power cut can keep a line's end and leave zeros before it. JSON never has those.
    if after.is_empty() and line.has(0) { break }
    answers.push(json.decode_saved<Graded>(line) catch _ { return none })
    rest = after
  }

  Contents { answers, end: saved.size - rest.size }
}
