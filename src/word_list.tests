import unicode
import ./words

fn offered(list: Str, letters: Size, replaced: Str?, limit: Int = 9) -> Text {
  WordList.new(words.split(list))
    .suggest(letters, replaced.map(text => Word.new(text)), limit)
    .map(word => word.text)
    .join(" ")
}

expect offered("moon sea salt", 4, none) == "moon salt"
expect offered("moon sea salt", 4, none, limit: 1) == "moon"
expect offered("moon sea salt", 5, none) == ""
expect offered("Moon, moon, MOON", 4, none) == "Moon"
expect offered("‘rain’ rain 'moon' moon", 4, none) == "rain moon"
expect offered("don't don’t", 4, none) == "don't"
expect offered("moonlight moon\u{ad}light", 9, none) == "moonlight"
expect offered("Maße Masse", 4, none) == "Maße"
expect offered("Maße Masse", 5, none) == "Masse"
expect offered("\u{fb01}ne fine", 4, none) == "fine"
expect offered("\u{fb01}ne sea", 3, none) == "sea"
expect offered("o\u{fb03}ce", 6, none) == "office"
expect offered("don't o'er well-worn café", 4, none) == "don't café"
expect offered("moon rain stir Star", 4, "STARS") == "Star stir rain moon"

expect edit_distance("kitten".char_list(), "sitting".char_list()) == 3
expect edit_distance("".char_list(), "sea".char_list()) == 3
expect edit_distance("sea".char_list(), "".char_list()) == 3

type Mark = a | b | apostrophe | hyphen
type Length = Int where 1 <= it <= 4

test "just the words with the right number of letters are offered" (
  list: [List<Mark>],
  letters: Length,
) {
  var listed = List<Text>()
  for marks in list {
    inside = marks.map(mark => match mark {
      :a => "a"
      :b => "b"
      :apostrophe => "'"
      :hyphen => "-a"
    })

    listed.push_unique("b{inside.join("")}")
  }

  fitting = listed.filter(text => text.count("a") + text.count("b") == letters)
  expect offered(listed.join("\n"), letters, none, limit: list.size + 1) == fitting.join(" ")
  expect offered(listed.join("\n"), letters, "abba", limit: list.size + 1)
      .words()
      .list()
      .sorted()
      .join(" ")
    == fitting.sorted().join(" ")
}

type Wrapping = bare | straight | curly | double | nested | brackets | hearts
type Apostrophe = straight | curly | modifier

// One way to type a word.
data Typing {
  wrapping: Wrapping,
  apostrophe: Apostrophe,
  has_firm_hyphen: Bool,
  has_soft_hyphen: Bool,
  is_upper: Bool,
}

fn Typing.apply(self, word: Str) -> Text {
  var text = word.replace("'", ["'", "’", "\u{2bc}"][Int(@apostrophe)])
  if @has_firm_hyphen { text = text.replace("-", "\u{2011}") }
  if @has_soft_hyphen { text = text.replace("o", "o\u{ad}") }
  if @is_upper { text = unicode.upper(text) }
  match @wrapping {
    :bare => text
    :straight => "'{text}'"
    :curly => "‘{text}’"
    :double => "“{text}”"
    :nested => "(“‘{text}’”)"
    :hearts => "❤\u{fe0f}{text}❤\u{fe0f}"
    :brackets => "[{text}]"
  }
}

test "typing the list again in other ways adds no word, and loses none" (typings: [Typing]) {
  listed = ["well", "we'll", "dogs", "dog's", "dogs'", "'twas", "twas", "coop", "co-op"]
  again = typings.flat_map(typing => listed.map(word => typing.apply(word)))
  expect offered("{listed.join(" ")} {again.join(" ")}", 4, none, limit: 99) == listed.join(" ")
}
