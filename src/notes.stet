// A draft's notes, such as its title. They're lines that are no part of the poem.
import ./words { byte_order_mark }

// `at` counts a draft's lines from 0.
fn is_note(at: Int, line: Str) -> Bool {
  typed = if at == 0 { line.trim_prefix(byte_order_mark) } else { line }
  typed.starts_with("#")
}

// Leaves just the "#" of each note, which is no word, so that every line keeps its number.
pub fn emptied(draft: Str) -> Text {
  written = draft.split('\n').list()
  lines = List.filled_by(written.size, at => {
    if is_note(at, written[at]) { "#" } else { "{written[at]}" }
  })

  lines.join("\n")
}

// Returns the sheet with each of the draft's notes on its line again. Mending can leave a "#" at
// the start of another line, as in "oh #song", and a space then keeps that from being a note.
pub fn put_back(draft: Str, sheet: Str) -> Text {
  written = draft.split('\n').list()
  mended = sheet.split('\n').list()
  if mended.size < written.size { panic("mending takes out no line") }

  lines = List.filled_by(mended.size, at => {
    if written.get(at) is some(line) and is_note(at, line) { return "{line}" }
    if is_note(at, mended[at]) { with_space_before_mark(mended[at]) } else { "{mended[at]}" }
  })

  lines.join("\n")
}

fn with_space_before_mark(line: Str) -> Text {
  (before, some(after)) = line.cut('#') else return line
  "{before} #{after}"
}
