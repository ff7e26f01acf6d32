// A word as it's printed and compared, and how many letters it has.
import printf
import unicode
import ./chars { is_apostrophe, is_hyphen, is_letter, letter_count }

// `text` is safe to print, has no ligatures, and has each accent joined to its letter. A blank is a
// word with no letters yet.
pub type Word { pub readonly text: Text, pub readonly letters: Size }
  claim @letters == letter_count(@text)

pub fn Word.new(typed: Str) -> Word {
  text = unicode.nfc(printf.replace_control_chars(without_ligatures(typed)))
  Word { text, letters: letter_count(text) }
}

pub fn Word.is_blank(self) -> Bool { @letters == 0 }

// How many letters it has, or will have once it's filled.
pub fn Word.length(self) -> Size {
  if @is_blank() { @text.bytes.count(byte => byte == '_') } else { @letters }
}

// Text that's copied from a PDF often has one character for "fi" or "ffl". Armenian's "և" began as
// a ligature, but is now a letter of its alphabet.
fn without_ligatures(typed: Str) -> Text {
  if typed.bytes.is_ascii() { return typed }

  var text = ""
  for c in typed.chars {
    plain = unicode.nfkc("{c}")
    is_ligature = is_letter(c) and c != 'և' and letter_count(plain) > 1 and not plain.has(' ')
    if is_ligature { text.add(plain) } else { text.push_char(c) }
  }

  text
}

// The word without its case, its invisible characters or its style of apostrophe and hyphen.
pub fn Word.spelling(self) -> Text {
  var plain = ""
  for c in @text.chars {
    if unicode.is_default_ignorable(c) { continue }
    plain.push_char(if is_apostrophe(c) { '\'' } else if is_hyphen(c) { '-' } else { c })
  }

  unicode.name_key(plain)
}
