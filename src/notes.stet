// A draft's notes, such as its title. They're lines that are no part of the poem.
import ./words { byte_order_mark }

// `at` counts a draft's lines from 0.
fn is_note(at: Int, line: Str) -> Bool {
  typed = if at == 0 { line.trim_prefix(byte_order_mark) } else { line }
  typed.starts_with("#")
}

// Leaves just the "#" of each note, which is no word, so that every line keeps its number.
pub fn emptied(draft: Str) -> Text {
  lines = draft.split('\n').list()
  List
    .filled_by(lines.size, at => if is_note(at, lines[at]) { "#" } else { "{lines[at]}" })
    .join("\n")
}
