// Finds the words in a text. Drafts and word lists are both read here.
import unicode
import ./chars { can_be_at_edge, has_letter, is_apostrophe, is_letter }
import ./span { Span, cut_out }
import ./word { Word }
import ./words/pieces { pieces }

pub fn split(text: Str, with_blanks: Bool = false) -> List<Word> {
  find(text, with_blanks).map(span => Word.new(span.cut_from(text)))
}

// The words are the same with or without the blanks that are among them. Anything else with no
// letter in it, such as "&" or "1990", isn't a word.
pub fn find(text: Str, with_blanks: Bool) -> List<Span> {
  var found = List<Span>(), done: Int = 0
  for piece in pieces(text) {
    // The quote that closed the last word may have fallen into this piece.
    (span, end) = unwrapped(text, max(piece.start, done), piece.end)
    done = end
    if with_blanks or has_letter(span.cut_from(text)) { found.push(span) }
  }

  found
}

// Finds the word in a piece, and where the punctuation that it's wrapped in ends. An apostrophe
// stays, as in "'tis" or "dogs’", unless it's one of a pair of single quotes.
fn unwrapped(text: Str, start: Int, end: Size) -> (Span, Int) {
  claim start <= result.0.start <= result.0.end <= end

  var word = trimmed(text, start, end)
  is_curly = cut_out(text, start, word.start).contains("‘")
  if is_curly and word.cut_from(text).ends_with("’") {
    word = trimmed(text, word.start, word.end - "’".size)
  }

  quote = if word.cut_from(text).starts_with("’") and not is_curly { "’" } else { "'" }
  if not word.cut_from(text).starts_with(quote) { return (word, end) }

  inside = word.start + quote.size
  last = word.end - quote.size
  if closes_at(text, last, quote) { return (trimmed(text, inside, last), end) }

  (stops, _) = unicode.split_prefix_where(cut_out(text, end, text.size), can_come_before_quote)
  if not closes_at(text, end + stops.size, quote) { return (word, end) }

  (trimmed(text, inside, end), end + stops.size + quote.size)
}

// A stop, or what closes around one, as in '(song!)'.
fn can_come_before_quote(c: Char) -> Bool {
  c is '.' | ',' | ';' | ':' | '!' | '?' | '…' or c is ')' | ']' | '}' | '"' | '”' | '*'
}

// A quote that leads into a word or a blank, as the second in "'tis,'twas" does, closes nothing.
fn closes_at(text: Str, at: Int, quote: Str) -> Bool {
  rest = text.slice(at, text.size)?.strip_prefix(quote) else return false
  unicode.split_prefix_where(rest, c => is_letter(c) or c == '_').0.is_empty()
}

// That part of the text, with no punctuation at either end but the word's own brackets.
fn trimmed(text: Str, start: Int, end: Int) -> Span {
  typed = cut_out(text, start, end)
  is_blank = not has_letter(typed)
  (opening, rest) = unicode.split_prefix_where(typed, c => is_punctuation(c, is_blank))
  (_, closing) = unicode.split_suffix_where(rest, c => is_punctuation(c, is_blank))
  bare = Span { start: start + opening.size, end: end - closing.size }
  with_own_brackets(text, bare, around: Span { start, end })
}

// An underscore is to a blank what a letter is to a word. At a word's edge, it's stray.
fn is_punctuation(c: Char, is_blank: Bool) -> Bool {
  if c == '_' { not is_blank } else { not can_be_at_edge(c) }
}

// A bracket at a word's edge is part of it if its partner is inside, as in "(re)turn" or "sea(s)".
fn with_own_brackets(text: Str, bare: Span, around: Span) -> Span {
  proved require around.start <= bare.start <= bare.end <= around.end <= text.size

  claim around.start <= result.start <= bare.start and bare.end <= result.end <= around.end

  var word = bare
  for (opening, closing) in brackets {
    var unclosed = List<Size>()
    for at in around.start..around.end {
      if text[at] == opening { unclosed.push(at) }
      if text[at] != closing { continue }

      partner = unclosed.pop() else continue
      if bare.has(partner) or bare.has(at) {
        word = Span { start: min(word.start, partner), end: max(word.end, at + 1) }
      }
    }
  }

  word
}

const brackets: List<(u8, u8)> = [('(', ')'), ('[', ']'), ('{', '}')]

// Takes the apostrophes and brackets off a word's ends too, since what's around it decides if
// they're its own.
pub fn without_quotes(typed: Str) -> Text {
  unicode.trim_where(typed, c => is_apostrophe(c) or not can_be_at_edge(c))
}
