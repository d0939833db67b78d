// What a student's record holds: a heading, and then a line of JSON for each graded answer.
import json { Json }
import ./diagnosis { Response }
import ./places { Place }

// A crash can leave just the start of this, so it begins as nobody's own notes would.
pub const heading = "%pathdrill record 1"

// The response has every reading's answer, so it means the same whatever becomes of its tree.
pub data Graded { top: Place, response: Response }

pub Graded is Json { is_saved = true }

claim every graded: Graded { json.try_decode<Graded>(json.encode(graded)) == graded }

// Where a record's last whole answer or line ends, which is where the next save goes.
pub data End { offset: Size, lacks: Lack }

// What a save has to put before its own line. An editor may have left the last one with no newline.
pub type Lack = heading | newline | nothing

pub fn after_line(offset: Size) -> End { End { offset, lacks: :nothing } }

// Returns what to write here for one more answer.
pub fn End.addition(self, graded: Graded) -> Text {
  lead = match @lacks {
    :heading => "{heading}\n"
    :newline => "\n"
    :nothing => ""
  }

  "{lead}{json.encode(graded)}\n"
}

pub data Contents { answers: List<Graded> = [], end: End = End { offset: 0, lacks: :heading } }

pub fn Contents.responses(self) -> List<Response> { @answers.map(graded => graded.response) }

// `bad_line` counts from 1, and is none if the file doesn't even have the heading.
pub data NotRecord { bad_line: Int? = none }

// An answer at the end that was only partly written is left out.
pub fn parse(saved: [u8]) -> Contents {
  start = heading_size(saved) else return Contents {}
  body = without_zeros(saved[start..])
  var answers = List<Graded>(), rest = body, number = 2
  while rest.cut('\n') is (line, some(after)) {
    if not without_cr(line).is_empty() { answers.push(answer_on(line, number)) }
    rest = after
    number += 1
  }

  // What's left has no newline.
  size = start + body.size
  if is_unfinished(without_cr(rest)) {
    return Contents { answers, end: after_line(size - rest.size) }
  }

  answers.push(answer_on(rest, number))
  Contents { answers, end: End { offset: size, lacks: :newline } }
}

// Counts the line's end too. Returns none if the file is empty, or stops partway through that line.
fn heading_size(saved: [u8]) -> Size? {
  (first, after) = saved.cut('\n')
  if after is none and "{heading}\r".bytes.starts_with(first) { return none }
  if without_cr(first) != heading.bytes { fail NotRecord {} }
  first.size + 1
}

// A power cut can leave zeros for any part of the last save, and JSON never has those. So this
// drops the last line from its first zero on, even if the line's newline was kept. What's before
// that zero may be a whole answer, after which the save was putting a newline.
fn without_zeros(lines: [u8]) -> [u8] {
  last = (lines.strip_suffix("\n") else lines).find_last('\n').map(at => at + 1) else 0
  zero = lines[last..].find(0) else return lines
  lines[..last + zero]
}

fn answer_on(line: [u8], number: Int) -> Graded {
  json.decode_saved<Graded>(line) catch _ { fail NotRecord { bad_line: number } }
}

// Whether a line has nothing wrong with it but that it ends too soon. Any other may hold an answer.
fn is_unfinished(line: [u8]) -> Bool {
  if not line.starts_with("\{") { return line.is_empty() }
  text = line.trim_partial_char()
  _ = json.decode_saved<Graded>(text) catch e { return e.offset == text.size }
  false
}

fn without_cr(line: [u8]) -> [u8] { line.strip_suffix("\r") else line }
