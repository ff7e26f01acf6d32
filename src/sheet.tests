import ./number
import ./typing { Short, texts_of, typed_on, with_blanks_filled }

// A whole number's digits are the lengths that it asks for.
fn sheet(lengths: Str, text: Str) -> Text { mend(text, number.parse(lengths), lengths.size) }

test "a wrong word or blank becomes a blank, inside its punctuation" {
  expect sheet("143", "I (“sparrow”), sea") == "I (“____”), sea"
  expect sheet("143", "I '__' sea") == "I '____' sea"
  expect sheet("143", "I '__?!' sea") == "I '____?!' sea"
  expect sheet("103", "I 'tis sea") == "I __________ sea"
}

test "a missing word's blank goes directly before the next word" {
  expect sheet("1435", "I\n  “sea” river") == "I\n  “____ sea” river"
  expect sheet("1345", "I (re)do river") == "I ___ (re)do river"
  expect sheet("12345", "sea moon river") == "_ __ sea moon river"
}

test "an extra word goes with a space after it, or else one before it" {
  expect sheet("143", "I  sparrow  knew sea") == "I   knew sea"
  expect sheet("143", "I sparrow, knew sea") == "I, knew sea"
  expect sheet("143", "I (_______) knew sea") == "I () knew sea"
  expect sheet("143", "I\tsparrow\u{a0}knew sea") == "I\t\u{a0}knew sea"
  expect sheet("14", "I knew of a song\n") == "I knew\n"
  expect sheet("33", "the sea\nand sky\n") == "the sea\n\n"
}

test "words to add are blanks on new lines, six to a line" {
  expect sheet("1234567", each("I", "I\n")) == "I\n__ ___ ____ _____ ______ _______\n"
  expect sheet("1111111", "") == "_ _ _ _ _ _\n_\n"
  expect sheet("12", "I\r\n\r\n") == "I\r\n\r\n__\n"
  expect sheet("12", "\u{feff}") == "\u{feff}_ __\n"
}

test "everything else stays byte for byte" {
  before = "\u{feff}\t\u{fb01}ne cafe\u{301}--\r\n4    4\r\n\r\n __'_ _a\u{1b}b_ "
  expect sheet("44321", "{before}sparrow…") == "{before}_…"
}

test "a space goes after a period that would now join two words" {
  expect sheet("11", "I.sparrow") == "I. _"
  expect sheet("111", "sparrow.I.sparrow") == "_. I. _"
  expect sheet("11", "I.sparrow a") == "I. a"
  expect sheet("124", "I.to moon") == "I.to moon"
  expect sheet("1145", "I.moon river") == "I. _ moon river"
  expect sheet("31", "sea.'sparrow'") == "sea. '_'"
  expect sheet("34", "sea.sparrow -moon") == "sea. -moon"
  expect sheet("34", "sea.sparrow -1990 moon") == "sea. -1990 moon"
  expect sheet("31", "ex-G.sparrow") == "ex-G. _"
  expect sheet("31", "sea.sparrow") == "sea._"
}

// Each of the four gaps is needed, and the last row is the tie between the second and the third.
test kept_apart {
  "sea", ".", "_"      => "."
  "sea", ".1.", "'s"   => ".1. "
  "sea", ".-1.", "sky" => ". -1."
  "sea", ".-1.", "'s"  => ". -1. "
  "sea", ".-.", "'s"   => ".-. "
}

test "stray underscores are dropped only where they would be a blank, or part of one" {
  expect sheet("343", "_sea_ _sparrow_ _sky_") == "_sea_ ____ _sky_"
  expect sheet("33", "sea _sparrow_ sky") == "sea  sky"
  expect sheet("3245", "sea _moon_ river") == "sea __ moon_ river"
  expect sheet("33", "sea _sparrow sky") == "sea _sky"
  expect sheet("33", "sea _sparrow ___") == "sea ___"
  expect sheet("3", "I._") == "___."
  expect sheet("3", "sparrow(_)") == "___()"
  expect sheet("11", "I._sparrow_") == "I. _"
}

test "quotes that a missing word's blank comes between stay where they are" {
  expect sheet("3245", "sea 'moon' river") == "sea '__ moon' river"
}

test "a loose accent that would merge with the sign before it is left alone" {
  expect sheet("2", "'=\u{338}__'") == "'=\u{338}__'"
}

test "a note stays byte for byte, whatever is mended around it" {
  note = each("#", "# __ I._ _sad._ \r", "#\u{fb01}ne\rcafe\u{301}\u{1b}. ")
  expect sheet("14", "\u{feff}{note}\nknew\n{note}") == "\u{feff}{note}\n_ knew\n{note}"
  expect sheet("14", "I\n{note}\nsparrow, knew") == "I\n{note}\n, knew"
  expect sheet("33", "sea.sparrow -1\n{note}\nsky") == "sea. -1\n{note}\nsky"
  expect sheet("14", "I\n{note}") == "I\n{note}\n____\n"
}

test "a space goes before a # that would now start a note" {
  expect sheet("14", "I\noh #song") == "I\n #song"
  expect sheet("14", "I\n sparrow,#song") == "I\n,#song"
  expect sheet("14", "I\n_#sparrow") == "I\n #____"
  expect sheet("14", "I\n_oh_# song") == "I\n # song"
  expect sheet("1", "I\noh #1") == "I\n #1"
  expect sheet("4", each("\u{feff}oh #song", "oh \u{feff}#song")) == "\u{feff} #song"
  expect sheet("14", "I\noh \u{feff}#song") == "I\n\u{feff}#song"
}

// Each note, with its place among the lines.
fn notes_of(text: Str) -> List<(Int, Text)> {
  var found = List<(Int, Text)>()
  for at, line in text.trim_prefix("\u{feff}").split('\n').list() {
    if line.starts_with("#") { found.push((at, line)) }
  }

  found
}

// All that a sheet has to be, whatever the draft.
fn expect_good_sheet(text: Str, target: Number, order: Order) {
  page = mend(text, target, order)
  expect mend(page, target, order) == page
  expect notes_of(page) == notes_of(text)
  expect_good_poem(notes.emptied(text), notes.emptied(page), target, order)
}

fn expect_good_poem(text: Str, page: Str, target: Number, order: Order) {
  poem = drafts.read_draft(with_blanks_filled(page), with_blanks: true)
  expect check.check(poem, target, order).passes(poem)

  // The sheet's words are those that weren't blamed, byte for byte.
  draft = drafts.read_draft(text, with_blanks: true)
  slips = check.check(draft, target, order).alignment.slips
  var kept = copy draft
  for slip in reverse slips {
    if slip.kind != :missing { kept.remove(slip.word) }
  }

  kept.retain(placed => not placed.word.is_blank())
  on_page = drafts.read_draft(page, with_blanks: true)
  written = on_page.filter(placed => not placed.word.is_blank())
  expect written.map(placed => edges.without_edge_marks(placed.span.cut_from(page)))
    == kept.map(placed => edges.without_edge_marks(placed.span.cut_from(text)))
  for at, placed in kept {
    expect page.contains(placed.span.cut_from(text))
    expect written[at].line == placed.line
  }

  // Apart from the blamed words, only spaces, underscores and the added lines' ends come or go.
  var spared = copy text.bytes
  for slip in reverse slips {
    if slip.kind != :missing {
      spared.remove_range(draft[slip.word].span.start, draft[slip.word].span.end)
    }
  }

  expect ink(page.bytes) == ink(spared)
}

fn ink(text: [u8]) -> List<u8> {
  copy text.filter(byte => byte != ' ' and byte != '_').trim_end()
}

test "however letters and marks are mixed, the sheet is good" (
  keys: [u8],
  first: Short,
  rest: [Short],
) {
  keyboard = "aaaB\u{fb01}___....--''‘’(),1\u{301}\u{2bc}\u{feff}##\r\n\n   "
  text = typed_on(keyboard, keys)
  lengths = "{first}{rest.map(length => "{length}").join("")}"
  expect_good_sheet(text, number.parse(lengths), lengths.size)
}

test "the sheet is good for any text" (text: Text, order: u8) {
  expect_good_sheet(text, number.parse("sqrt:2"), Int(order) % 20 + 1)
}

// The keys that some of the rules look at, and the numbers to mend their drafts against.
table Keys | keyboard: Str    | numbers: Str {
  joining  | "a_.-' "         | "1 2 11 21 121"
  wrapping | "a_.'()"         | "1 2 12"
  notes    | "a_#\u{feff}\n " | "1 2 12"
}

test "the sheet is good for every draft of five keys that the rules look at" {
  set_time_limit(120s)
  keys = each(Keys.all)
  lengths = each(keys.numbers.words().list())
  for text in texts_of(5, keys.keyboard) {
    expect_good_sheet(text, number.parse(lengths), lengths.size)
  }
}
