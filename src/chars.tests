import ./words { chars_with, counted, lengths }

fn adds_a_letter(c: Char) -> Bool { lengths("sea{c}salt").sum() != 7 }

test "nothing that's invisible or an emoji is a letter" {
  expect chars_with(each("Default_Ignorable_Code_Point", "Emoji")).filter(adds_a_letter) == []
}

// Those that are left stand for a sound or a syllable, in Japanese or Javanese.
test "a sign that belongs to no alphabet isn't a letter" {
  signs = chars_with("Modifier_Letter").filter(c => unicode.script(c) is :common)
  expect signs.filter(adds_a_letter) == "〱〲〳〴〵ー\u{a9cf}\u{ff70}".char_list()
}

expect counted("ʻāina ｶｷ\u{ff9e}") == "ʻāina=4 ｶｷ\u{ff9e}=2"

test "a mark that only Unicode calls a letter doesn't lengthen a word" {
  word = each("don\u{2b9}t", "don\u{2bb}t", "\u{2c8}moon", "moon\u{3164}", "كت\u{640}\u{640}اب")
  expect lengths(word) == [4]
}

test "every letter of these alphabets counts" {
  alphabet = each("Latin", "Greek", "Cyrillic", "Arabic", "Hebrew", "Hiragana")
  letters = chars_with(alphabet).filter(c => unicode.is_letter(c))
  expect letters.filter(c => not adds_a_letter(c)) == []
}
