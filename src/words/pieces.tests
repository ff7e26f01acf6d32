import unicode
import ../words { chars_with, counted, lengths, with_blanks }

test "these separate words, even with no space" {
  separator =
    each(" ", "\t", "\u{a0}", "\r\n", ",", ";", ":", "!", "?", "/", "…", "...", "–", "—", "--")
  expect counted("sea{separator}salt") == "sea=3 salt=4"
}

fn joins_words(c: Char) -> Bool { lengths("sea{c}salt") != [3, 4] }

test "whatever ends a clause, in any script, separates words" {
  expect chars_with("Terminal_Punctuation").filter(joins_words) == []
  expect "¿¡".char_list().filter(joins_words) == []
}

test "every dash separates words, unless it's a hyphen" {
  hyphens = "-֊־᐀᠆‐‑⸗⸚⹀⹝゠﹣－\u{10d6e}\u{10ead}"
  expect chars_with("Dash_Punctuation").filter(joins_words) == hyphens.char_list()
}

test "a wide, small or upright form of a separator is one too" {
  forms = chars_with("Punctuation").filter(c => {
    plain = unicode.nfkc("sea{c}salt")

    // An overline isn't a form of a space, though its plain form is an accent on one.
    lengths(plain) == [3, 4] and not plain.has(' ')
  })

  expect forms.filter(joins_words) == []
}

expect counted("sea\u{37e}salt") == "sea=3 salt=4"

test "a Korean filler or an empty Braille cell separates words" {
  expect not joins_words(each('\u{3164}', '\u{ffa0}', '\u{2800}'))
}

test "a Korean filler that indents a line isn't a word" {
  expect counted("\u{3164} moon") == "moon=4"
}

test "two short words don't pass for one long one" {
  separator = each(".", ".”“", "⸺", "，")
  expect lengths("I knew a sea{separator}I") == [1, 4, 1, 3, 1]
}

test with_blanks {
  "I ____ _ song"           => "I=1 ____=4 _=1 song=4"
  "(___), “__”—'_' 4"       => "___=3 __=2 _=1"
  "___'_ __-__ __--__ __th" => "___'_=4 __-__=4 __=2 __=2 th=2"
  "_song_ s__g _a.m._ _I._" => "song=4 s__g=2 a.m=2 I=1"
  "sea._ _.sea I.__ __.__"  => "sea=3 _=1 _=1 sea=3 I=1 __=2 __=2 __=2"
  "_._. I._ _.a U._.A."     => "_._=2 I=1 a=1 U=1 A=1"
  "__-_._. _'_._. ex-G._"   => "__-_._=4 _'_._=3 ex-G=3"
}

expect with_blanks("_song._ *song.*") == "song=4 _=1 song=4"
expect counted("I ____ _ song") == "I=1 song=4"
