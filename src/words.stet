// Finds the words in a text. Drafts and word lists are both read here.
import unicode
import ./chars { can_be_at_edge, has_letter, is_apostrophe, is_letter, separates_words }
import ./span { Span, cut_out }
import ./word { Word }
import ./words/abbreviations { is_abbreviation }

pub fn split(text: Str, with_blanks: Bool = false) -> List<Word> {
  find(text, with_blanks).map(span => Word.new(span.cut_from(text)))
}

// The words are the same with or without the blanks that are among them. Anything else with no
// letter in it, such as "&" or "1990", isn't a word.
pub fn find(text: Str, with_blanks: Bool) -> List<Span> {
  plain = with_blanks_filled(spaced(text))
  var found = List<Span>(), done: Int = 0
  for piece in pieces(plain) {
    if not has_letter(piece.cut_from(plain)) { continue }

    // The quote that closed the last word may have fallen into this piece.
    (span, end) = unwrapped(text, plain, max(piece.start, done), piece.end)
    done = end
    if with_blanks or has_letter(span.cut_from(text)) { found.push(span) }
  }

  found
}

// A blank is whatever would be a new word, if letters were typed over its underscores.
fn with_blanks_filled(take plain: Text) -> Text {
  if not plain.has('_') { return plain }

  typed = typed_over(plain)
  var filled = "", done = 0
  for piece in pieces(typed) {
    if has_letter(piece.cut_from(plain)) { continue }

    filled.add(cut_out(plain, done, piece.start))
    filled.add(piece.cut_from(typed))
    done = piece.end
  }

  filled + cut_out(plain, done, plain.size)
}

// Underscores that have a letter with them, as in "_song_", are stray, so they aren't typed over.
fn typed_over(plain: Str) -> Text {
  plain.split(' ')
    .map(run => {
      run.split('.')
        .map(part => if has_letter(part) { "{part}" } else { part.replace("_", "x") })
        .join(".")
    })
    .join(" ")
}

// Has a space for each byte of a separator, so that every word stays where it was.
fn spaced(text: Str) -> Text {
  var plain = ""
  for c in text.replace("--", "  ").replace("..", "  ").chars {
    if separates_words(c) { plain.add("    "[..c.utf8_size()]) } else { plain.push_char(c) }
  }

  plain
}

// Splits at each space, and at each period that isn't inside a word.
fn pieces(plain: Str) -> List<Span> {
  var spans = List<Span>(), start = 0, before: Str = ""
  for end in 0..=plain.size {
    if end < plain.size and plain[end] is not (' ' | '.') { continue }

    part = cut_out(plain, start, end)
    if start > 0 and plain[start - 1] == '.' and is_abbreviation(before, part) {
      spans[spans.size - 1].end = end
    } else {
      spans.push(Span { start, end })
    }

    before = part
    start = end + 1
  }

  spans
}

// Finds the word in a piece, and where the punctuation that it's wrapped in ends. An apostrophe
// stays, as in "'tis" or "dogs’", unless it's one of a pair of single quotes.
fn unwrapped(text: Str, plain: Str, start: Int, end: Size) -> (Span, Int) {
  claim start <= result.0.start <= result.0.end <= end

  var word = trimmed(plain, start, end)
  is_curly = cut_out(plain, start, word.start).contains("‘")
  if is_curly and word.cut_from(plain).ends_with("’") {
    word = trimmed(plain, word.start, word.end - "’".size)
  }

  quote = if word.cut_from(plain).starts_with("’") and not is_curly { "’" } else { "'" }
  if not word.cut_from(plain).starts_with(quote) { return (word, end) }

  inside = word.start + quote.size
  last = word.end - quote.size
  if closes_at(text, last, quote) { return (trimmed(plain, inside, last), end) }

  // `plain` has lost the stops, so this looks at the text.
  (stops, _) = unicode.split_prefix_where(cut_out(text, end, text.size), can_come_before_quote)
  if not closes_at(text, end + stops.size, quote) { return (word, end) }

  (trimmed(plain, inside, end), end + stops.size + quote.size)
}

// A stop, or what closes around one, as in '(song!)'.
fn can_come_before_quote(c: Char) -> Bool {
  c is '.' | ',' | ';' | ':' | '!' | '?' | '…' or c is ')' | ']' | '}' | '"' | '”' | '*'
}

// A quote that leads into a word or a blank, as the second in "'tis,'twas" does, closes nothing.
fn closes_at(text: Str, at: Int, quote: Str) -> Bool {
  rest = text.slice(at, text.size)?.strip_prefix(quote) else return false
  unicode.split_prefix_where(rest, c => is_letter(c) or c == '_').0.is_empty()
}

// That part of the text, with no punctuation at either end but the word's own brackets.
fn trimmed(plain: Str, start: Int, end: Int) -> Span {
  (opening, rest) =
    unicode.split_prefix_where(cut_out(plain, start, end), c => not can_be_at_edge(c))
  (_, closing) = unicode.split_suffix_where(rest, c => not can_be_at_edge(c))
  bare = Span { start: start + opening.size, end: end - closing.size }
  with_own_brackets(plain, bare, around: Span { start, end })
}

// A bracket at a word's edge is part of it if its partner is inside, as in "(re)turn" or "sea(s)".
fn with_own_brackets(plain: Str, bare: Span, around: Span) -> Span {
  proved require around.start <= bare.start <= bare.end <= around.end <= plain.size

  claim around.start <= result.start <= bare.start and bare.end <= result.end <= around.end

  var word = bare
  for (opening, closing) in brackets {
    var unclosed = List<Size>()
    for at in around.start..around.end {
      if plain[at] == opening { unclosed.push(at) }
      if plain[at] != closing { continue }

      partner = unclosed.pop() else continue
      if bare.has(partner) or bare.has(at) {
        word = Span { start: min(word.start, partner), end: max(word.end, at + 1) }
      }
    }
  }

  word
}

const brackets: List<(u8, u8)> = [('(', ')'), ('[', ']'), ('{', '}')]

// Takes the apostrophes and brackets off a word's ends too, since what's around it decides if
// they're its own.
pub fn without_quotes(typed: Str) -> Text {
  unicode.trim_where(typed, c => is_apostrophe(c) or not can_be_at_edge(c))
}
