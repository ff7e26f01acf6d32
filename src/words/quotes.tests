import ../words { find, with_blanks }

test "a lone quote is an apostrophe, and one before a letter or an underscore closes nothing" {
  expect with_blanks("'tis,'twas ’tis,’____ 'tis'_") == "'tis=3 'twas=4 ’tis=3 ’____=4 'tis'=3"
  expect with_blanks("'tis, ' 'tis—' 'tis--' 'tis,’ ‘’tis,’")
    == "'tis=3 'tis=3 'tis=3 'tis=3 ’tis=3"
  expect with_blanks("'the dogs' 'the dogs.'") == "'the=3 dogs'=4 'the=3 dogs=4"
}

test "a quote that closes one word is no part of the next" {
  expect with_blanks("'sea,''sky,''__' 'why?'-like '__,'(sun)")
    == "sea=3 sky=3 __=2 why=3 like=4 __=2 sun=3"
}

expect with_blanks("‘'sea'’ ‘'sky,' I said’") == "sea=3 sky=3 I=1 said’=4"

table Quotes | opening: Str | closing: Str {
  straight   | "'"          | "'"
  bare       | ""           | ""
  swedish    | "’"          | "’"
  curly      | "‘"          | "’"
  double     | "“"          | "”"
}

table Wrapper | opening: Str | closing: Str {
  bare        | ""           | ""
  round       | "("          | ")"
  square      | "["          | "]"
  curly       | "\{"         | "}"
  double      | "\""         | "\""
  stars       | "*"          | "*"
}

fn Wrapper.around(self, text: Str) -> Text { "{@opening}{text}{@closing}" }

table Stop    | typed: Str {
  period      | "."
  comma       | ","
  semicolon   | ";"
  colon       | ":"
  exclamation | "!"
  question    | "?"
  ellipsis    | "…"
}

const sample_words: List<Text> = [
  "I", "song", "don't", "o’er", "a.m", "ex-G.I", "1990s", "_", "____", "___'_",
]

table Bracket | opening: Str | closing: Str {
  round       | "("          | ")"
  square      | "["          | "]"
  curly       | "\{"         | "}"
}

// A part of a word, such as "re", "(re)" or "[(re-)]".
data Part { brackets: List<Bracket>, has_hyphen: Bool }

fn Part.typed(self, letters: Str) -> Text {
  var text: Text = letters
  if @has_hyphen and not @brackets.is_empty() { text = "-{text}-" }
  for bracket in @brackets { text = "{bracket.opening}{text}{bracket.closing}" }
  text
}

// A word of parts has at least two, so that none of its brackets is around the whole of it.
type Known = sample(u8) | word_of(Part, Part, List<Part>) | blank_of(Part, Part)

fn Known.typed(self) -> Text {
  match self {
    :sample(choice) => sample_words[Int(choice) % sample_words.size]
    :word_of(first, second, rest) => ([first, second] + rest).map(part => part.typed("ré")).join("")
    :blank_of(first, second) => first.typed("_") + second.typed("__")
  }
}

// A word that's known, in punctuation that's known to be no part of it.
data Quoted {
  word: Known,
  inner: Wrapper,
  inner_stops: List<Stop>,
  stops: List<Stop>,
  quotes: Quotes,
  outer: Wrapper,
}

fn Quoted.typed(self) -> Text {
  inside = @inner.around(@word.typed() + run_of(@inner_stops)) + run_of(@stops)
  @outer.around("{@quotes.opening}{inside}{@quotes.closing}")
}

fn run_of(stops: [Stop]) -> Text { stops.map(stop => stop.typed).join("") }

test "a word is read whole, and with none of the punctuation around it" (
  line: [Quoted],
  separator: u8,
) {
  text = line.map(quoted => quoted.typed()).join([" ", ",", "—", ". "][separator % 4])
  expect find(text, with_blanks: true).map(span => "{span.cut_from(text)}")
    == line.map(quoted => quoted.word.typed())
}
