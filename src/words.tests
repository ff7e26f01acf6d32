// Tests of reading a text as a whole, and the helpers for those of each rule, which are in words/.
import unicode
import ./typing { typed_on }

pub fn counted(text: Str) -> Text {
  split(text).map(word => "{word.text}={word.letters}").join(" ")
}

pub fn with_blanks(text: Str) -> Text {
  split(text, with_blanks: true).map(word => "{word.text}={word.length()}").join(" ")
}

pub fn lengths(text: Str) -> List<Size> { split(text).map(word => word.letters) }

// Every character with this Unicode property.
pub fn chars_with(property: Str) -> List<Char> {
  ranges = unicode.property_ranges(property) else panic("no property is called {property}")
  var chars = List<Char>()
  for range in ranges.chunks(2) {
    for code in range[0]..=range[1] { chars.push(Char.of(u32(code)) else continue) }
  }

  chars
}

expect counted("How I want a drink,") == "How=3 I=1 want=4 a=1 drink=5"
expect counted("“Don’t,” (she) 'tis well-worn a.m.") == "Don’t=4 she=3 'tis=3 well-worn=8 a.m=2"
expect counted("o\u{2bc}er") == "o\u{2bc}er=3"
expect counted("& 1990 - *** ' 4th") == "4th=2"
expect counted("\u{feff}sea") == "sea=3"
expect counted("") == ""

test "splitting loses no letter and adds none" (bytes: List<u8>) {
  ascii = bytes.map(byte => byte % 128)
  expect split(ascii.utf8_lossy()).sum(word => word.letters)
    == ascii.count(byte => byte is 'a'..='z' | 'A'..='Z')
}

// A poet copies a suggestion as it's printed, so it has to count the same when it's read again.
fn reads_back(word: Word) -> Bool {
  split(word.text) is [again] and again.letters == word.letters
}

test "a word as it's printed is still one word of that length" (chars: List<Char>) {
  expect split(chars.map(c => "{c}").join("")).all(reads_back)
}

test "however letters and marks are mixed, each word reads back and no letter is lost" (
  keys: [u8],
) {
  keyboard = "aaBé\u{fb01}..-''‘’”()1\u{301}\u{2bc}\u{374}\u{640}\u{ad}\u{200e}\u{fe0f} "
  text = typed_on(keyboard, keys)
  expect split(text).all(reads_back)
  expect lengths(text).sum()
    == text.count("a") + text.count("B") + text.count("é") + 2 * text.count("\u{fb01}")
}

test "no character in a word changes how it reads once it's printed" {
  for code in 0..0x3100 {
    c = Char.of(u32(code)) else panic("surrogates come later")
    expect split("a{c}b").all(reads_back)
  }
}
