// Finds the words in a text. Drafts and word lists are both read here.
//
// The text is cut into pieces, one for each word or blank, and then the punctuation comes off each.
// The rules for those steps are in words/.
import ./chars { has_letter }
import ./span { Span }
import ./word { Word }
import ./words/pieces { pieces }
import ./words/quotes { unwrapped }

pub fn split(text: Str, with_blanks: Bool = false) -> List<Word> {
  words_at(text, find(text, with_blanks))
}

pub fn words_at(text: Str, spans: [Span]) -> List<Word> {
  spans.map(span => Word.new(span.cut_from(text)))
}

// Where each word was typed. The words are the same with or without the blanks that are among them.
pub fn find(text: Str, with_blanks: Bool) -> List<Span> {
  var spans = List<Span>(), done: Int = 0
  for piece in pieces(text) {
    // The quote that closed the last word may have fallen into this piece.
    found = unwrapped(text, Span { start: max(piece.start, done), end: piece.end })
    done = found.wrapping_end
    if with_blanks or has_letter(found.word.cut_from(text)) { spans.push(found.word) }
  }

  spans
}
