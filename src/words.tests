import unicode
import ./chars { is_letter, letter_count }
import ./typing { Short, typed_on }

fn counted(text: Str) -> Text {
  split(text).map(word => "{word.text}={word.letters}").join(" ")
}

fn lengths(text: Str) -> List<Size> { split(text).map(word => word.letters) }

// Every character with this Unicode property.
fn chars_with(property: Str) -> List<Char> {
  ranges = unicode.property_ranges(property) else panic("no property is called {property}")
  var chars = List<Char>()
  for range in ranges.chunks(2) {
    for code in range[0]..=range[1] { chars.push(Char.of(u32(code)) else continue) }
  }

  chars
}

expect counted("How I want a drink,") == "How=3 I=1 want=4 a=1 drink=5"
expect counted("“Don’t,” (she) 'tis well-worn a.m.") == "Don’t=4 she=3 'tis=3 well-worn=8 a.m=2"
expect counted("o\u{2bc}er") == "o\u{2bc}er=3"
expect counted("& 1990 - *** ' 4th") == "4th=2"
expect counted("\u{feff}sea") == "sea=3"
expect counted("") == ""

test "these separate words, even with no space" {
  gap = each(" ", "\t", "\u{a0}", "\r\n", ",", ";", ":", "!", "?", "/", "…", "...", "–", "—", "--")
  expect counted("sea{gap}salt") == "sea=3 salt=4"
}

fn joins_words(c: Char) -> Bool { lengths("sea{c}salt") != [3, 4] }

test "whatever ends a clause, in any script, separates words" {
  expect chars_with("Terminal_Punctuation").filter(joins_words) == []
  expect "¿¡".char_list().filter(joins_words) == []
}

test "every dash separates words, unless it's a hyphen" {
  hyphens = "-֊־᐀᠆‐‑⸗⸚⹀⹝゠﹣－\u{10d6e}\u{10ead}"
  expect chars_with("Dash_Punctuation").filter(joins_words) == hyphens.char_list()
}

test "a wide, small or upright form of a separator is one too" {
  forms = chars_with("Punctuation").filter(c => {
    plain = unicode.nfkc("sea{c}salt")

    // An overline isn't a form of a space, though its plain form is an accent on one.
    lengths(plain) == [3, 4] and not plain.has(' ')
  })

  expect forms.filter(joins_words) == []
}

test "a period needs no space after it, unless it has a single letter on each side" {
  before = each(1..=3)
  after = each(1..=3)
  closing = each("", "”", ")")
  opening = each("", "“", "(")
  is_abbreviation = before == 1 and after == 1 and closing == "" and opening == ""
  expected: List<Size> = if is_abbreviation { [2] } else { [before, after] }
  expect lengths("{"a".repeat(before)}.{closing}{opening}{"B".repeat(after)}") == expected
}

test "an abbreviation is one word, with any ending" {
  expect counted("U.S.A. U.S.-made Jr.’s a.m.Rain") == "U.S.A=3 U.S.-made=6 Jr.’s=3 a.m=2 Rain=4"
  expect counted("sea.’Tis") == "sea=3 ’Tis=3"
}

// One letter, in each of the ways that it can be typed.
table Letter   | typed: Str {
  plain        | "a"
  capital      | "G"
  cyrillic     | "Ж"
  accent       | "É"
  loose_accent | "E\u{301}"
  rare_accent  | "q\u{301}"
}

table Joint   | typed: Str | is_hyphen: Bool {
  hyphen      | "-"        | true
  firm_hyphen | "\u{2011}" | true
  straight    | "'"        | false
  curly       | "’"        | false
  modifier    | "\u{2bc}"  | false
}

// A part of a word that leads up to the next, such as "ex-" or "l'".
data Lead { letters: Short, joint: Joint }

test "a period joins just the single letters, whatever leads up to the first" (
  leads: [Lead],
  letter: Letter,
  before: Short,
  after: Short,
) {
  start = leads.map(lead => letter.typed.repeat(lead.letters) + lead.joint.typed).join("")
  stands_alone = match leads.reversed() {
    [] => true
    [last] => last.joint.is_hyphen or last.letters == 1
    [last, earlier, ..] => last.joint.is_hyphen or (last.letters == 1 and earlier.joint.is_hyphen)
  }

  first = leads.sum(lead => lead.letters) + before
  is_joined = stands_alone and before == 1 and after == 1
  expected: List<Size> = if is_joined { [first + 1] } else { [first, after] }
  text = "{start}{letter.typed.repeat(before)}.{letter.typed.repeat(after)}."
  expect lengths(text) == expected
  expect lengths("(“{text}”)") == expected
}

test "an accented letter is one letter, however it was typed" {
  expect counted(each("café", "cafe\u{301}")) == "café=4"
  expect counted("Straße море q\u{301}") == "Straße=6 море=4 q\u{301}=1"
}

// Armenian's "և" is a letter of its alphabet, and two Arabic signs stand for whole phrases.
test "a character that stands for several letters counts as all of them" {
  miscounted = chars_with("Letter").filter(c => {
    plain = unicode.nfkc("{c}")
    letter_count(plain) > 1 and lengths("{c}") != lengths(plain)
  })

  expect miscounted == ['և', '\u{fdfa}', '\u{fdfb}']
}

expect counted("œuvre encyclopædia sea™") == "œuvre=5 encyclopædia=12 sea=3"

fn adds_a_letter(c: Char) -> Bool { lengths("sea{c}salt").sum() != 7 }

test "nothing that's invisible or an emoji is a letter" {
  expect chars_with(each("Default_Ignorable_Code_Point", "Emoji")).filter(adds_a_letter) == []
}

// Those that are left stand for a sound or a syllable, in Japanese or Javanese.
test "a sign that belongs to no alphabet isn't a letter" {
  signs = chars_with("Modifier_Letter").filter(c => unicode.script(c) is :common)
  expect signs.filter(adds_a_letter) == "〱〲〳〴〵ー\u{a9cf}\u{ff70}".char_list()
}

expect counted("ʻāina ｶｷ\u{ff9e}") == "ʻāina=4 ｶｷ\u{ff9e}=2"

test "a sign at either edge of a word is part of it" {
  expect counted("(\u{2c8}moon moon\u{2d0})") == "\u{2c8}moon=4 moon\u{2d0}=4"
}

test "every letter of these alphabets counts" {
  alphabet = each("Latin", "Greek", "Cyrillic", "Arabic", "Hebrew", "Hiragana")
  letters = chars_with(alphabet).filter(c => unicode.is_letter(c))
  expect letters.filter(c => not adds_a_letter(c)) == []
}

test "a Korean filler or an empty Braille cell separates words" {
  expect not joins_words(each('\u{3164}', '\u{ffa0}', '\u{2800}'))
}

test "a word can't send commands to the terminal" { expect counted("a\u{1b}[b") == "a\u{fffd}[b=2" }

test "splitting loses no letter and adds none" (bytes: List<u8>) {
  ascii = bytes.map(byte => byte % 128)
  expect split(ascii.utf8_lossy()).sum(word => word.letters)
    == ascii.count(byte => byte is 'a'..='z' | 'A'..='Z')
}

// A poet copies a suggestion as it's printed, so it has to count the same when it's read again.
fn reads_back(word: Word) -> Bool {
  split(word.text) is [again] and again.letters == word.letters
}

expect counted("sea\u{37e}salt") == "sea=3 salt=4"

test "a word as it's printed is still one word of that length" (chars: List<Char>) {
  expect split(chars.map(c => "{c}").join("")).all(reads_back)
}

// `find` tells a word from a blank as it was typed, and `Word.is_blank` as it's printed.
test "composing or printing a character neither gives it a letter nor takes one away" {
  for c in chars_with("Assigned") {
    expect has_letter(unicode.nfd("{c}")) == is_letter(c)
    expect Word.new("{c}").is_blank() != is_letter(c)
  }
}

test "however letters and marks are mixed, each word reads back and no letter is lost" (
  keys: [u8],
) {
  keyboard = "aaBé\u{fb01}..-''‘’”()1\u{301}\u{2bc}\u{374}\u{640}\u{ad}\u{200e}\u{fe0f} "
  text = typed_on(keyboard, keys)
  expect split(text).all(reads_back)
  expect lengths(text).sum()
    == text.count("a") + text.count("B") + text.count("é") + 2 * text.count("\u{fb01}")
}

test "no character in a word changes how it reads once it's printed" {
  for code in 0..0x3100 {
    c = Char.of(u32(code)) else panic("surrogates come later")
    expect split("a{c}b").all(reads_back)
  }
}

fn with_blanks(text: Str) -> Text {
  split(text, with_blanks: true).map(word => "{word.text}={word.length()}").join(" ")
}

test with_blanks {
  "I ____ _ song"           => "I=1 ____=4 _=1 song=4"
  "(___), “__”—'_' 4"       => "___=3 __=2 _=1"
  "___'_ __-__ __--__ __th" => "___'_=4 __-__=4 __=2 __=2 th=2"
  "_song_ s__g _a.m._ _I._" => "song=4 s__g=2 a.m=2 I=1"
  "sea._ _.sea I.__ __.__"  => "sea=3 _=1 _=1 sea=3 I=1 __=2 __=2 __=2"
  "_._. I._ _.a U._.A."     => "_._=2 I=1 a=1 U=1 A=1"
  "__-_._. _'_._. ex-G._"   => "__-_._=4 _'_._=3 ex-G=3"
}

expect with_blanks("_song._ *song.*") == "song=4 _=1 song=4"
expect counted("I ____ _ song") == "I=1 song=4"

table Quotes | opening: Str | closing: Str {
  straight   | "'"          | "'"
  bare       | ""           | ""
  swedish    | "’"          | "’"
  curly      | "‘"          | "’"
  double     | "“"          | "”"
}

table Wrapper | opening: Str | closing: Str {
  bare        | ""           | ""
  round       | "("          | ")"
  square      | "["          | "]"
  curly       | "\{"         | "}"
  double      | "\""         | "\""
  stars       | "*"          | "*"
}

fn Wrapper.around(self, text: Str) -> Text { "{@opening}{text}{@closing}" }

table Stop    | typed: Str {
  period      | "."
  comma       | ","
  semicolon   | ";"
  colon       | ":"
  exclamation | "!"
  question    | "?"
  ellipsis    | "…"
}

const sample_words: List<Text> = [
  "I", "song", "don't", "o’er", "a.m", "ex-G.I", "1990s", "_", "____", "___'_",
]

table Bracket | opening: Str | closing: Str {
  round       | "("          | ")"
  square      | "["          | "]"
  curly       | "\{"         | "}"
}

// A part of a word, such as "re", "(re)" or "[(re-)]".
data Part { brackets: List<Bracket>, has_hyphen: Bool }

fn Part.typed(self, letters: Str) -> Text {
  var text: Text = letters
  if @has_hyphen and not @brackets.is_empty() { text = "-{text}-" }
  for bracket in @brackets { text = "{bracket.opening}{text}{bracket.closing}" }
  text
}

// A word of parts has at least two, so that none of its brackets is around the whole of it.
type Known = sample(u8) | word_of(Part, Part, List<Part>) | blank_of(Part, Part)

fn Known.typed(self) -> Text {
  match self {
    :sample(choice) => sample_words[Int(choice) % sample_words.size]
    :word_of(first, second, rest) => ([first, second] + rest).map(part => part.typed("ré")).join("")
    :blank_of(first, second) => first.typed("_") + second.typed("__")
  }
}

// A word that's known, in punctuation that's known to be no part of it.
data Quoted {
  word: Known,
  inner: Wrapper,
  inner_stops: List<Stop>,
  stops: List<Stop>,
  quotes: Quotes,
  outer: Wrapper,
}

fn Quoted.typed(self) -> Text {
  inside = @inner.around(@word.typed() + run_of(@inner_stops)) + run_of(@stops)
  @outer.around("{@quotes.opening}{inside}{@quotes.closing}")
}

fn run_of(stops: [Stop]) -> Text { stops.map(stop => stop.typed).join("") }

test "a word is read whole, and with none of the punctuation around it" (line: [Quoted], gap: u8) {
  text = line.map(quoted => quoted.typed()).join([" ", ",", "—", ". "][gap % 4])
  expect find(text, with_blanks: true).map(span => "{span.cut_from(text)}")
    == line.map(quoted => quoted.word.typed())
}

test "a lone quote is an apostrophe, and one before a letter or an underscore closes nothing" {
  expect with_blanks("'tis,'twas ’tis,’____ 'tis'_") == "'tis=3 'twas=4 ’tis=3 ’____=4 'tis'=3"
  expect with_blanks("'tis, ' 'tis—' 'tis--' 'tis,’ ‘’tis,’")
    == "'tis=3 'tis=3 'tis=3 'tis=3 ’tis=3"
  expect with_blanks("'the dogs' 'the dogs.'") == "'the=3 dogs'=4 'the=3 dogs=4"
}

test "a quote that closes one word is no part of the next" {
  expect with_blanks("'sea,''sky,''__' 'why?'-like '__,'(sun)")
    == "sea=3 sky=3 __=2 why=3 like=4 __=2 sun=3"
}

expect with_blanks("‘'sea'’ ‘'sky,' I said’") == "sea=3 sky=3 I=1 said’=4"

test "a bracket stays outside a word that doesn't hold its partner" {
  expect counted("(the sea) sea() [re)turn (sea(s) (re)do)")
    == "the=3 sea=3 sea=3 re)turn=6 sea(s)=4 (re)do=4"
}

expect counted("*’*I*’* ‘[ré]ré’ sea(s*)") == "I=1 [ré]ré=4 sea(s*)=4"
