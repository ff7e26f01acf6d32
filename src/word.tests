import ./chars { has_letter }
import ./words { chars_with, counted, lengths }

test "an accented letter is one letter, however it was typed" {
  expect counted(each("café", "cafe\u{301}")) == "café=4"
  expect counted("Straße море q\u{301}") == "Straße=6 море=4 q\u{301}=1"
}

// Armenian's "և" is a letter of its alphabet, and two Arabic signs stand for whole phrases.
test "a character that stands for several letters counts as all of them" {
  miscounted = chars_with("Letter").filter(c => {
    plain = unicode.nfkc("{c}")
    letter_count(plain) > 1 and lengths("{c}") != lengths(plain)
  })

  expect miscounted == ['և', '\u{fdfa}', '\u{fdfb}']
}

expect counted("œuvre encyclopædia sea™") == "œuvre=5 encyclopædia=12 sea=3"

test "a word can't send commands to the terminal" { expect counted("a\u{1b}[b") == "a\u{fffd}[b=2" }

// `find` tells a word from a blank as it was typed, and `Word.is_blank` as it's printed.
test "composing or printing a character neither gives it a letter nor takes one away" {
  for c in chars_with("Assigned") {
    expect has_letter(unicode.nfd("{c}")) == is_letter(c)
    expect Word.new("{c}").is_blank() != is_letter(c)
  }
}
