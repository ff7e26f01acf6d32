// What each character is to a reader: a letter, a mark that goes with one, or a break between
// words.
import unicode

// An editor may put this at the start of a file. It's no part of the first line.
pub const byte_order_mark = "\u{feff}"

pub fn letter_count(text: Str) -> Size { text.char_list().count(is_letter) }

pub fn has_letter(text: Str) -> Bool { text.chars.any(is_letter) }

pub fn is_letter(c: Char) -> Bool { unicode.is_letter(c) and not is_sign(c) }

// Unicode calls these letters, but no reader would count them.
table is_sign(c: Char) -> Bool {
  '\u{2b9}'..='\u{2ff}'    => unicode.script(c) is :common  // apostrophes, primes and stress marks
  '\u{374}' or '\u{2e2f}' or '\u{a717}'..='\u{a71f}' or '\u{a788}' => true  // more of those
  '\u{ff9e}' or '\u{ff9f}' => true  // narrow Japanese accents
  '\u{640}'                => true  // the stroke that stretches an Arabic word
  '\u{2139}'               => true  // the emoji for information
  '\u{115f}' or '\u{1160}' or '\u{3164}' or '\u{ffa0}' => true  // Korean fillers, which are unseen
  else                     => false
}

pub fn is_accent(c: Char) -> Bool { unicode.category(c) is :nonspacing_mark | :spacing_mark }

pub fn is_apostrophe(c: Char) -> Bool { c is '\'' | '’' | '\u{2b9}' | '\u{2bb}'..='\u{2bf}' }

// Korean fillers and the empty Braille cell are pasted in where a site would drop real spaces.
fn is_space(c: Char) -> Bool { c.is_space() or c is '\u{3164}' | '\u{ffa0}' | '\u{2800}' }

pub fn is_hyphen(c: Char) -> Bool { c is '-' | '\u{2010}' | '\u{2011}' }

// A period may be inside a word, so it's left out. U+FE10 to U+FE16 are punctuation for upright
// text.
pub fn separates_words(c: Char) -> Bool {
  is_space(c)
    or (ends_clause(c) and c != '.')
    or c is '¿' | '¡' | '/' | '\u{ff0f}' | '\u{fe10}'..='\u{fe16}'
    or c is '…' | '‥' | '⋯' | '︙' | '︰'
    or c is '‒' | '–' | '—' | '―' | '⸺' | '⸻' | '︱' | '︲' | '﹘' | '〜' | '〰'
}

// The first and last code of each range, in order.
const clause_ends: List<Int> =
  unicode.property_ranges("Terminal_Punctuation") else panic("Unicode has that property")

// One of `. , ; : ! ?`, or what another script has in its place.
fn ends_clause(c: Char) -> Bool {
  at = clause_ends.partition_point(code => code < Int(c))
  at % 2 == 1 or clause_ends.get(at) == Int(c)
}

// Whether a word can start or end with this. Anything else at its edge is punctuation.
//
// This asks for Unicode's letters, and not `is_letter`, so as to take in the signs. They add
// nothing to a word's length, but belong to its spelling, as the stress mark does in "ˈmoon".
pub fn can_be_at_edge(c: Char) -> Bool {
  if c is '\u{fe0e}' | '\u{fe0f}' { return false }  // These marks belong to an emoji.

  unicode.is_letter(c) or is_apostrophe(c) or is_accent(c) or unicode.category(c) is :decimal_number
}
