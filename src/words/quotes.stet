// Takes a word out of its single quotes. These look like apostrophes, so they only come off in
// pairs, and a lone one stays, as in "'tis" or "dogs’". Double quotes are plain punctuation.
import unicode
import ../chars { is_letter }
import ../span { Span, cut_out }
import ./edges { trimmed }

// `wrapping_end` is where the punctuation around the word ends. That's past the word's own piece if
// a stop comes before its closing quote, as in 'song,'.
pub data Unwrapped { word: Span, wrapping_end: Int }

// A word may be in curly quotes, in a pair of like ones, or in both, as in ‘'sea'’.
pub fn unwrapped(text: Str, piece: Span) -> Unwrapped {
  claim piece.start <= result.word.start <= result.word.end <= piece.end

  bare = trimmed(text, piece)
  is_curly = cut_out(text, piece.start, bare.start).contains("‘")
  word = if is_curly { inside_curly_quotes(text, bare) } else { bare }

  unpaired = Unwrapped { word, wrapping_end: piece.end }
  quote = opening_quote(word.cut_from(text), is_curly) else return unpaired
  closing = closing_quote(text, piece, word, quote) else return unpaired
  Unwrapped {
    word: trimmed(text, Span {
      start: word.start + quote.size,
      end: min(closing.start, piece.end),
    }),
    wrapping_end: max(closing.end, piece.end),
  }
}

// A "‘" is never an apostrophe, so it has been trimmed off already, and only its partner is left.
fn inside_curly_quotes(text: Str, word: Span) -> Span {
  if not word.cut_from(text).ends_with("’") { return word }

  trimmed(text, Span { start: word.start, end: word.end - "’".size })
}

// The mark at a word's start, if another like it would close it. Swedish has "’" on both sides, but
// after a "‘" that can only be an apostrophe, as in ‘’tis,’.
fn opening_quote(word: Str, is_curly: Bool) -> Str? {
  if word.starts_with("'") { return "'" }
  if word.starts_with("’") and not is_curly { "’" } else { none }
}

// It's the word's last character, or else it follows the stops that come after the piece.
fn closing_quote(text: Str, piece: Span, word: Span, quote: Str) -> Span? {
  if closing_at(text, word.end - quote.size, quote) is some(closing) { return closing }

  (stops, _) =
    unicode.split_prefix_where(cut_out(text, piece.end, text.size), can_come_before_quote)
  closing_at(text, piece.end + stops.size, quote)
}

// A stop, or what closes around one, as in '(song!)'.
fn can_come_before_quote(c: Char) -> Bool {
  c is '.' | ',' | ';' | ':' | '!' | '?' | '…' or c is ')' | ']' | '}' | '"' | '”' | '*'
}

// A quote that leads into a word or a blank, as the second in "'tis,'twas" does, closes nothing.
fn closing_at(text: Str, at: Int, quote: Str) -> Span? {
  rest = try text.slice(at, text.size)?.strip_prefix(quote)
  (leads_into, _) = unicode.split_prefix_where(rest, c => is_letter(c) or c == '_')
  if leads_into.is_empty() { Span { start: at, end: at + quote.size } } else { none }
}
