// What a word is, and how many letters it has. Drafts and word lists are both read here.
import printf
import unicode

// An editor may put this at the start of a file. It's no part of the first line.
pub const byte_order_mark = "\u{feff}"

// `text` is safe to print, has no ligatures, and has each accent joined to its letter. A blank is a
// word with no letters yet.
pub type Word { pub readonly text: Text, pub readonly letters: Size }
  claim @letters == letter_count(@text)

pub fn Word.new(typed: Str) -> Word {
  text = unicode.nfc(printf.replace_control_chars(without_ligatures(typed)))
  Word { text, letters: letter_count(text) }
}

pub fn Word.is_blank(self) -> Bool { @letters == 0 }

// How many letters it has, or will have once it's filled.
pub fn Word.length(self) -> Size {
  if @is_blank() { @text.bytes.count(byte => byte == '_') } else { @letters }
}

// Text that's copied from a PDF often has one character for "fi" or "ffl". Armenian's "և" began as
// a ligature, but is now a letter of its alphabet.
fn without_ligatures(typed: Str) -> Text {
  if typed.bytes.is_ascii() { return typed }

  var text = ""
  for c in typed.chars {
    plain = unicode.nfkc("{c}")
    is_ligature = is_letter(c) and c != 'և' and letter_count(plain) > 1 and not plain.has(' ')
    if is_ligature { text.add(plain) } else { text.push_char(c) }
  }

  text
}

// The word without its case, its invisible characters or its style of apostrophe and hyphen.
pub fn Word.spelling(self) -> Text {
  var plain = ""
  for c in @text.chars {
    if unicode.is_default_ignorable(c) { continue }
    plain.push_char(if is_apostrophe(c) { '\'' } else if is_hyphen(c) { '-' } else { c })
  }

  unicode.name_key(plain)
}

// A word of a draft. `line` and its `place` on that line both count from 1. It was typed as the
// draft's bytes from `start` up to `end`.
pub data Placed { word: Word, line: Int, place: Int, start: Int, end: Int }

spec fn is_placed_in(placed: Placed, text: Str, with_blanks: Bool) -> Bool {
  text.lines().get(placed.line - 1) is some(line)
    and split(line, with_blanks).get(placed.place - 1) == placed.word
}

pub fn read_draft(text: Str, with_blanks: Bool = false) -> List<Placed> {
  claim result.map(placed => placed.word) == text.lines().flat_map(line => split(line, with_blanks))
  claim every placed in result { is_placed_in(placed, text, with_blanks) }
  claim terminates

  var draft = List<Placed>(), unread = text.trim_prefix(byte_order_mark)
  for line_index, line in text.lines() {
    // The prover can do without these invariants, but takes several seconds more.
    invariant draft.map(placed => placed.word)
      == text.lines()[..line_index].flat_map(done => split(done, with_blanks))

    spec earlier = draft.map(placed => placed.word)
    line_start = text.size - unread.size
    for word_index, found in find(line, with_blanks) {
      // And within a line.
      invariant draft.map(placed => placed.word) == earlier + split(line, with_blanks)[..word_index]
      invariant every placed in draft { is_placed_in(placed, text, with_blanks) }

      draft.push(Placed {
        word: found.word,
        line: line_index + 1,
        place: word_index + 1,
        start: line_start + found.start,
        end: line_start + found.end,
      })
    }

    unread = unread.cut('\n').1 else ""
  }

  draft
}

pub fn split(text: Str, with_blanks: Bool = false) -> List<Word> {
  find(text, with_blanks).map(found => found.word)
}

// A word, and the bytes of a text that it was typed as.
pub data Found { word: Word, start: Size, end: Size }

type Span { start: Size, end: Size }

// The words are the same with or without the blanks that are among them.
pub fn find(text: Str, with_blanks: Bool) -> List<Found> {
  if not with_blanks or not text.has('_') { return find_words(text) }

  (find_words(text) + find_blanks(text)).sorted_by(found => found.start)
}

// A blank is whatever would be a new word, if letters were typed over its underscores.
fn find_blanks(text: Str) -> List<Found> {
  find_words(typed_over(text))
    .map(found => Found { ..found, word: Word.new(cut_out(text, found.start, found.end)) })
    .filter(found => found.word.is_blank())
}

// Underscores that have a letter with them, as in "_song_", are stray, so they aren't typed over.
fn typed_over(text: Str) -> Text {
  spaced(text)
    .split(' ')
    .map(run => {
      run.split('.')
        .map(part => if Word.new(part).letters == 0 { part.replace("_", "x") } else { "{part}" })
        .join(".")
    })
    .join(" ")
}

// For offsets that were found in this text, such as a word's.
pub fn cut_out(text: Str, start: Int, end: Int) -> Str {
  text.slice(start, end) else panic("a text is split in order, and between characters")
}

// Anything with no letter in it, such as "&" or "1990", isn't a word.
fn find_words(text: Str) -> List<Found> {
  plain = spaced(text)
  var found = List<Found>()
  for piece in pieces(plain) {
    (skipped, typed) = unwrapped(cut_out(plain, piece.start, piece.end))
    word = Word.new(typed)
    start = piece.start + skipped
    if word.letters > 0 { found.push(Found { word, start, end: start + typed.size }) }
  }

  found
}

// Has a space for each byte of a separator, so that every word stays where it was.
fn spaced(text: Str) -> Text {
  var plain = ""
  for c in text.replace("--", "  ").replace("..", "  ").chars {
    if separates_words(c) { plain.add("    "[..c.utf8_size()]) } else { plain.push_char(c) }
  }

  plain
}

// Splits at each space, and at each period that isn't inside a word.
fn pieces(plain: Str) -> List<Span> {
  var spans = List<Span>(), start = 0, before: Str = ""
  for end in 0..=plain.size {
    if end < plain.size and plain[end] is not (' ' | '.') { continue }

    part = cut_out(plain, start, end)
    if start > 0 and plain[start - 1] == '.' and is_abbreviation(before, part) {
      spans[spans.size - 1].end = end
    } else {
      spans.push(Span { start, end })
    }

    before = part
    start = end + 1
  }

  spans
}

// Whether a period between these two is inside a word, as in "a.m.", "Jr.’s" or "U.S.-made".
fn is_abbreviation(before: Str, after: Str) -> Bool {
  next = after.char_list().first() else return false
  if is_hyphen(next) { return true }
  if Word.new(after).letters != 1 { return false }

  is_apostrophe(next) or (is_letter(next) and ends_in_single_letter(Word.new(before)))
}

// "a", "ex-G" and "l'O" do, but "don't" doesn't.
fn ends_in_single_letter(word: Word) -> Bool {
  if word.letters == 1 { return true }

  (_, last_part) = unicode.split_suffix_where(word.text, c => not is_hyphen(c))
  match last_part.char_list().filter(c => not is_accent(c)) {
    [] => false
    [last] => is_letter(last)
    [.., mark, last] => is_apostrophe(mark) and is_letter(last) and letter_count(last_part) == 2
  }
}

// Takes off the punctuation around a word, and says how many bytes of it came first. An apostrophe
// stays, as in "'tis" or "dogs’", unless it's one of a pair of single quotes.
fn unwrapped(piece: Str) -> (Size, Str) {
  claim result.0 + result.1.size <= piece.size

  (opening, word) = trimmed(piece)
  (quote, quoted) = if opening.contains("‘") {
    ("", word.strip_suffix("’"))
  } else {
    ("'", word.strip_prefix("'")?.strip_suffix("'"))
  }

  (inner_opening, inner) = trimmed(quoted else return (opening.size, word))
  (opening.size + quote.size + inner_opening.size, inner)
}

// Returns the punctuation that comes first, and then the piece with none at either end.
fn trimmed(piece: Str) -> (Str, Str) {
  (opening, rest) = unicode.split_prefix_where(piece, c => not can_end_word(c))
  (opening, unicode.trim_where(rest, c => not can_end_word(c)))
}

// Takes the apostrophes off a word's ends too, since what's around it decides if they're quotes.
pub fn without_quotes(typed: Str) -> Text {
  unicode.trim_where(typed, c => is_apostrophe(c) or not can_end_word(c))
}

pub fn letter_count(text: Str) -> Size { text.char_list().count(is_letter) }

fn is_letter(c: Char) -> Bool { unicode.is_letter(c) and not is_sign(c) }

// Unicode calls these letters, but no reader would count them.
table is_sign(c: Char) -> Bool {
  '\u{2b9}'..='\u{2ff}'    => unicode.script(c) is :common  // apostrophes, primes and stress marks
  '\u{374}' or '\u{2e2f}' or '\u{a717}'..='\u{a71f}' or '\u{a788}' => true  // more of those
  '\u{ff9e}' or '\u{ff9f}' => true  // narrow Japanese accents
  '\u{640}'                => true  // the stroke that stretches an Arabic word
  '\u{2139}'               => true  // the emoji for information
  '\u{115f}' or '\u{1160}' or '\u{3164}' or '\u{ffa0}' => true  // Korean fillers, which are blank
  else                     => false
}

fn is_accent(c: Char) -> Bool { unicode.category(c) is :nonspacing_mark | :spacing_mark }

fn is_apostrophe(c: Char) -> Bool { c is '\'' | '’' | '\u{2b9}' | '\u{2bb}'..='\u{2bf}' }

// The Korean and Braille blanks are pasted in as spaces, where a site would drop real ones.
fn is_gap(c: Char) -> Bool { c.is_space() or c is '\u{3164}' | '\u{ffa0}' | '\u{2800}' }

fn is_hyphen(c: Char) -> Bool { c is '-' | '\u{2010}' | '\u{2011}' }

// A period is left to `split_at_periods`. U+FE10 to U+FE16 are punctuation for upright text.
fn separates_words(c: Char) -> Bool {
  is_gap(c)
    or (ends_clause(c) and c != '.')
    or c is '¿' | '¡' | '/' | '\u{ff0f}' | '\u{fe10}'..='\u{fe16}'
    or c is '…' | '‥' | '⋯' | '︙' | '︰'
    or c is '‒' | '–' | '—' | '―' | '⸺' | '⸻' | '︱' | '︲' | '﹘' | '〜' | '〰'
}

// The first and last code of each range, in order.
const clause_ends: List<Int> =
  unicode.property_ranges("Terminal_Punctuation") else panic("Unicode has that property")

// One of `. , ; : ! ?`, or what another script has in its place.
fn ends_clause(c: Char) -> Bool {
  at = clause_ends.partition_point(code => code < Int(c))
  at % 2 == 1 or clause_ends.get(at) == Int(c)
}

fn can_end_word(c: Char) -> Bool {
  if c is '\u{fe0e}' | '\u{fe0f}' { return false }  // These marks belong to an emoji.

  unicode.is_letter(c) or is_apostrophe(c) or is_accent(c) or unicode.category(c) is :decimal_number
}
