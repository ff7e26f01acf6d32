fn counted(text: Str) -> Text {
  split(text).map(word => "{word.text}={word.letters}").join(" ")
}

expect counted("How I want a drink,") == "How=3 I=1 want=4 a=1 drink=5"
expect counted("“Don’t,” (she) 'tis well-worn a.m.") == "Don’t=4 she=3 'tis=3 well-worn=8 a.m=2"
expect counted("o\u{2bc}er") == "o\u{2bc}er=3"
expect counted("& 1990 - *** ' 4th") == "4th=2"
expect counted("\u{feff}sea") == "sea=3"
expect counted("") == ""

test "these separate words, even with no space" {
  gap = each(" ", "\t", "\u{a0}", "\r\n", ",", ";", ":", "!", "?", "/", "…", "...", "–", "—", "--")
  expect counted("sea{gap}salt") == "sea=3 salt=4"
}

test "an accented letter is one letter, however it was typed" {
  expect counted(each("café", "cafe\u{301}")) == "café=4"
  expect counted("Straße море q\u{301}") == "Straße=6 море=4 q\u{301}=1"
}

test "a word can't send commands to the terminal" { expect counted("a\u{1b}[b") == "a\u{fffd}[b=2" }

test "splitting loses no letter and adds none" (bytes: List<u8>) {
  ascii = bytes.map(byte => byte % 128)
  expect split(ascii.utf8_lossy()).sum(word => word.letters)
    == ascii.count(byte => byte is 'a'..='z' | 'A'..='Z')
}

// A poet copies a suggestion as it's printed, so it has to count the same when it's read again.
fn reads_back(word: Word) -> Bool {
  split(word.text) is [again] and again.letters == word.letters
}

expect counted("sea\u{37e}salt") == "sea=3 salt=4"

test "a word as it's printed is still one word of that length" (chars: List<Char>) {
  expect split(chars.map(c => "{c}").join("")).all(reads_back)
}

test "no character in a word changes how it reads once it's printed" {
  for code in 0..0x3100 {
    c = Char.of(u32(code)) else panic("surrogates come later")
    expect split("a{c}b").all(reads_back)
  }
}

test "a draft's words know their places, and blank lines count" {
  draft = read_draft("a — b\r\n\r\nc\n")
  expect draft.map(placed => (placed.line, placed.place)) == [(1, 1), (1, 2), (3, 1)]
}
