// Ways of making up a draft, which the tests of several modules share.
import ./drafts

// A word's length. With so few, runs and ties are common, and so are words that a period can join.
pub type Short = Int where 1 <= it <= 3

// Drawn characters are seldom the ones that the rules look at, so each drawn byte presses a key.
pub fn typed_on(keyboard: Str, keys: [u8]) -> Text {
  choices = keyboard.char_list()
  keys.map(key => "{choices[Int(key) % choices.size]}").join("")
}

// Every text of this many keys.
pub fn texts_of(size: Size, keyboard: Str) -> List<Text> {
  if size == 0 { return [""] }
  texts_of(size - 1, keyboard).flat_map(text => keyboard.char_list().map(key => "{text}{key}"))
}

// Types a letter over each underscore of each blank, and leaves the stray ones.
pub fn with_blanks_filled(text: Str) -> Text {
  var filled = copy text.bytes
  for placed in drafts.read_draft(text, with_blanks: true)
      .filter(placed => placed.word.is_blank()) {
    for at in placed.span.start..placed.span.end {
      if filled[at] == '_' { filled[at] = 'o' }
    }
  }

  filled.utf8_lossy()
}
