// A poet who writes a draft and then mends it, knowing only what the command prints. This shares no
// code with the program, and knows each word's length from making the word.

pub type Spelling = plain | apostrophe | hyphen | accent | loose_accent | cyrillic
pub type Marks = bare | quotes | brackets | period
pub type Gap = space | comma | dash | ellipsis | ampersand | line_end | crlf | new_stanza
pub type Length = Int where 1 <= it <= 12
pub type Care = right | leave_out | miscount(Length) | add_before(Length)

// How the poet goes about the word for one digit.
pub data Stroke { care: Care, spelling: Spelling, marks: Marks, gap: Gap }

// `shown` is how a report should quote the word, and `typed` includes what follows it.
type Written { shown: Text, typed: Text, letters: Int, line: Int, place: Int }

pub type Draft { words: List<Written> = [], line: Int = 1, place: Int = 1 }

table gap_text(gap: Gap) -> Str {
  :space      => " "
  :comma      => ","
  :dash       => "--"
  :ellipsis   => " … "
  :ampersand  => " & 1990 "
  :line_end   => "\n"
  :crlf       => ";\r\n"
  :new_stanza => "\n\n* * *\n"
}

pub fn spell(letters: Int, spelling: Spelling, first: Str = "w") -> Text {
  if letters == 1 { return first }

  ending = match spelling {
    :plain => "e"
    :apostrophe => "’s"
    :hyphen => "-o"
    :accent => "é"
    :loose_accent => "e\u{301}"
    :cyrillic => "Ж"
  }

  "{first}{"o".repeat(letters - 2)}{ending}"
}

// The lengths that a printed number asks for.
pub fn lengths_of(number: Str) -> List<Int> {
  number.bytes
    .filter(byte => byte.is_digit())
    .map(byte => if byte == '0' { 10 } else { Int(byte - '0') })
}

pub fn Draft.new(strokes: [Stroke], wanted: [Int]) -> Draft {
  var draft = Draft {}
  for at, stroke in strokes {
    match stroke.care {
      :right => draft.write(wanted[at], stroke)
      :leave_out => {}
      :miscount(letters) => draft.write(letters, stroke)
      :add_before(letters) => {
        draft.write(letters, stroke)
        draft.write(wanted[at], stroke)
      }
    }
  }

  draft
}

// Neighbors start with different letters, so that quoting the wrong one is noticed.
fn Draft.write(edit self, letters: Int, stroke: Stroke) {
  word = spell(letters, stroke.spelling, ["b", "C", "d", "F", "g"][@words.size % 5])
  marked = match stroke.marks {
    :bare => word
    :quotes => "“{word}”"
    :brackets => "({word})"
    :period => "{word}."
  }

  gap = gap_text(stroke.gap)
  shown = word.replace("e\u{301}", "é")
  @words.push(Written { shown, typed: marked + gap, letters, line: @line, place: @place })
  @line += gap.count("\n")
  @place = if gap.contains("\n") { 1 } else { @place + 1 }
}

pub fn Draft.text(self) -> Text { @words.map(word => word.typed).join("") }

pub fn Draft.lengths(self) -> List<Int> { @words.map(word => word.letters) }

fn first_number(text: Str) -> Int {
  text.words().filter_map(word => word.to_int()).first() else panic("no number in: {text}")
}

fn letters_text(count: Int) -> Text {
  if count == 1 { "1 letter" } else { "{count} letters" }
}

// Does what one line of a report says, after checking that it's true of the word at that place.
// `choose` gives a word with that many letters. Places stay those of the draft that was checked.
pub fn Draft.follow(edit self, advice: Str, choose: fn(Int) -> Text) {
  (place, some(problem)) = advice.cut_text(": ") else panic("not a slip: {advice}")
  at = @words.find_where(word => place == "line {word.line}, word {word.place}")
    else panic("no word is at {place}")
  word = copy @words[at]
  if problem.starts_with("a word of ") {
    letters = first_number(problem)
    expect problem == "a word of {letters_text(letters)} is missing before \"{word.shown}\""
    @words.insert(at, mending(choose(letters), letters))
  } else if problem.cut_text("but needs ").1 is some(needed) {
    expect problem == "\"{word.shown}\" has {letters_text(word.letters)}, but needs {needed}"
    letters = first_number(needed)
    @words[at] = mending(choose(letters), letters)
  } else {
    expect problem == "\"{word.shown}\" is an extra word"
    @words.remove(at)
  }
}

// A new word has no place that a report could name.
fn mending(word: Str, letters: Int) -> Written {
  Written { shown: word, typed: "{word} ", letters, line: 0, place: 0 }
}
