// Which periods are inside a word.
import unicode
import ../chars { is_accent, is_apostrophe, is_hyphen, is_letter, letter_count }
import ../word { Word }

// Whether a period between these two is inside a word, as in "a.m.", "Jr.’s" or "U.S.-made".
pub fn is_abbreviation(before: Str, after: Str) -> Bool {
  next = after.char_list().first() else return false
  if is_hyphen(next) { return true }
  if Word.new(after).letters != 1 { return false }

  is_apostrophe(next) or (is_letter(next) and ends_in_single_letter(Word.new(before)))
}

// "a", "ex-G" and "l'O" do, but "don't" doesn't.
fn ends_in_single_letter(word: Word) -> Bool {
  if word.letters == 1 { return true }

  (_, last_part) = unicode.split_suffix_where(word.text, c => not is_hyphen(c))
  match last_part.char_list().filter(c => not is_accent(c)) {
    [] => false
    [last] => is_letter(last)
    [.., mark, last] => is_apostrophe(mark) and is_letter(last) and letter_count(last_part) == 2
  }
}
