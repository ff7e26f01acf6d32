// Where a word starts and ends, among the punctuation that touches it.
import unicode
import ../chars { can_be_at_edge, has_letter, is_apostrophe }
import ../span { Span }

// That stretch of the text, with no punctuation at either end but the word's own brackets.
pub fn trimmed(text: Str, around: Span) -> Span {
  typed = around.cut_from(text)
  is_blank = not has_letter(typed)
  (opening, rest) = unicode.split_prefix_where(typed, c => is_punctuation(c, is_blank))
  (_, closing) = unicode.split_suffix_where(rest, c => is_punctuation(c, is_blank))
  bare = Span { start: around.start + opening.size, end: around.end - closing.size }
  with_own_brackets(text, bare, around)
}

// An underscore is to a blank what a letter is to a word. At a word's edge, it's stray.
fn is_punctuation(c: Char, is_blank: Bool) -> Bool {
  if c == '_' { not is_blank } else { not can_be_at_edge(c) }
}

// A bracket at a word's edge is part of it if its partner is inside, as in "(re)turn" or "sea(s)".
fn with_own_brackets(text: Str, bare: Span, around: Span) -> Span {
  proved require around.start <= bare.start <= bare.end <= around.end <= text.size

  claim around.start <= result.start <= bare.start and bare.end <= result.end <= around.end

  var word = bare
  for (opening, closing) in brackets {
    var unclosed = List<Size>()
    for at in around.start..around.end {
      if text[at] == opening { unclosed.push(at) }
      if text[at] != closing { continue }

      partner = unclosed.pop() else continue
      if bare.has(partner) or bare.has(at) {
        word = Span { start: min(word.start, partner), end: max(word.end, at + 1) }
      }
    }
  }

  word
}

const brackets: List<(u8, u8)> = [('(', ')'), ('[', ']'), ('{', '}')]

// A word without the apostrophes, brackets and underscores at its ends. What's around the word
// decides whether those are its own, so only the rest is read the same wherever it stands.
pub fn without_edge_marks(typed: Str) -> Text {
  unicode.trim_where(typed, c => is_apostrophe(c) or not can_be_at_edge(c))
}
