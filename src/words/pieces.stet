// Cuts a text into pieces. Each holds one word or one blank, and the punctuation that touches it.
import unicode
import ../chars { has_letter, separates_words }
import ../span { Span, cut_out }
import ./abbreviations { is_abbreviation }

// Anything else, such as "&" or "1990", is left out.
pub fn pieces(text: Str) -> List<Span> {
  parts = parts_of(text)
  written = joined(text, parts, is_abbreviation).filter(piece => has_letter(piece.cut_from(text)))
  if not text.has('_') { return written }

  (written + blanks(text, parts)).sorted_by(piece => piece.start)
}

// A blank is whatever would be a new word, if letters were typed over its underscores. So the
// underscore in "I._" is stray, since it would be part of "I.x".
fn blanks(text: Str, parts: [Span]) -> List<Span> {
  joined(text, parts, (before, after) => is_abbreviation(typed_over(before), typed_over(after)))
    .filter(piece => piece.cut_from(text).has('_') and not has_letter(piece.cut_from(text)))
}

// Underscores that have a letter with them, as in "_song_", are stray, so they aren't typed over.
fn typed_over(part: Str) -> Text {
  if has_letter(part) { part } else { part.replace("_", "x") }
}

// Cuts at every separator and every period.
fn parts_of(text: Str) -> List<Span> {
  var parts = List<Span>(), start: Size = 0
  for (at, c) in unicode.char_indices(text) {
    if at < start { continue }  // This is the second half of "--" or "..".

    is_doubled = c is '-' | '.' and text.get(at + 1) == text[at]
    if is_doubled or c == '.' or separates_words(c) {
      if start < at { parts.push(Span { start, end: at }) }
      start = at + if is_doubled { 2 } else { c.utf8_size() }
    }
  }

  if start < text.size { parts.push(Span { start, end: text.size }) }
  parts
}

// Puts two parts together again if there's just a period between them, and it's inside a word.
fn joined(text: Str, parts: [Span], is_inside_word: fn(Str, Str) -> Bool) -> List<Span> {
  var spans = List<Span>()
  for at, part in parts {
    if parts.get(at - 1) is some(before)
        and cut_out(text, before.end, part.start) == "."
        and is_inside_word(before.cut_from(text), part.cut_from(text)) {
      spans[spans.size - 1].end = part.end
    } else {
      spans.push(part)
    }
  }

  spans
}
