// A draft's notes, such as its title. They're lines that are no part of the poem.
import unicode
import ./chars { byte_order_mark }

// A line's very first character is "#", apart from a byte order mark at the start of the file.
spec fn starts_note(at: Int, line: [u8]) -> Bool {
  line.starts_with("#") or (at == 0 and line.starts_with("\u{feff}#"))
}

spec fn lines_in(text: [u8]) -> [[u8]] { text.parts('\n') }

// The note on this line of a text, if it has one there.
pub spec fn note_at(text: [u8], at: Int) -> [u8]? {
  line = try lines_in(text).get(at)
  if starts_note(at, line) { line } else { none }
}

// `at` counts a draft's lines from 0.
fn is_note(at: Int, line: Str) -> Bool {
  claim result == starts_note(at, line)

  typed = if at == 0 { line.trim_prefix(byte_order_mark) } else { line }
  typed.starts_with("#")
}

// The line, counting from 1, of the first note that could hide verse.
pub fn first_hiding_verse(draft: Str) -> Int? {
  for at, line in draft.split('\n').list() {
    if is_note(at, line) and hides_verse(line) { return at + 1 }
  }

  none
}

// Only LF ends a note, but an editor may show what follows another break on a line of its own.
fn hides_verse(note: Str) -> Bool {
  (_, below) = unicode.split_prefix_where(note, c => not is_other_break(c))
  below.chars.any(c => not c.is_space())
}

fn is_other_break(c: Char) -> Bool {
  c is '\r' | '\u{b}' | '\u{c}' | '\u{85}' | '\u{2028}' | '\u{2029}'
}

// Leaves just the "#" of each note, which is no word, so that every line keeps its number.
pub fn emptied(draft: Str) -> Text {
  claim lines_in(result).size == lines_in(draft).size
  claim every at, line in lines_in(draft) {
    lines_in(result)[at] == if starts_note(at, line) { "#".bytes } else { line }
  }

  claim terminates

  written = draft.split('\n').list()
  lines = List.filled_by(written.size, at => {
    if is_note(at, written[at]) { "#" } else { "{written[at]}" }
  })

  lines.join("\n")
}

// Two drafts that differ only in what their notes say are checked as the same text.
pub proof fn what_notes_say_is_ignored(a: Str, b: Str) {
  require lines_in(a).size == lines_in(b).size
  require every at, line in lines_in(a) {
    line == lines_in(b)[at] or (starts_note(at, line) and starts_note(at, lines_in(b)[at]))
  }

  claim emptied(a) == emptied(b)
}

// Returns the sheet with each of the draft's notes on its line again. Mending can leave a "#" at
// the start of another line, as in "oh #song", and a space then keeps that from being a note.
pub fn put_back(draft: Str, sheet: Str) -> Text {
  claim every at: Int { note_at(result, at) == note_at(draft, at) }

  written = draft.split('\n').list()
  mended = sheet.split('\n').list()
  if mended.size < written.size { panic("mending takes out no line") }

  lines = List.filled_by(mended.size, at => {
    if written.get(at) is some(line) and is_note(at, line) { return "{line}" }
    if is_note(at, mended[at]) { with_space_before_mark(mended[at]) } else { "{mended[at]}" }
  })

  lines.join("\n")
}

fn with_space_before_mark(line: Str) -> Text {
  (before, some(after)) = line.cut('#') else return line
  "{before} #{after}"
}
