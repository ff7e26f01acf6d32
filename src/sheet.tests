import ./number

// A whole number's digits are the lengths that it asks for.
fn sheet(lengths: Str, text: Str) -> Text { mend(text, number.parse(lengths), lengths.size) }

test "a wrong word or blank becomes a blank, inside its punctuation" {
  expect sheet("143", "I (“sparrow”), sea") == "I (“____”), sea"
  expect sheet("143", "I '__' sea") == "I '____' sea"
  expect sheet("103", "I 'tis sea") == "I __________ sea"
}

test "a missing word's blank goes directly before the next word" {
  expect sheet("1435", "I\n  “sea” river") == "I\n  “____ sea” river"
  expect sheet("12345", "sea moon river") == "_ __ sea moon river"
}

test "an extra word goes with a space after it, or else one before it" {
  expect sheet("143", "I  sparrow  knew sea") == "I   knew sea"
  expect sheet("143", "I sparrow, knew sea") == "I, knew sea"
  expect sheet("143", "I (_______) knew sea") == "I () knew sea"
  expect sheet("143", "I\tsparrow\u{a0}knew sea") == "I\t\u{a0}knew sea"
  expect sheet("14", "I knew of a song\n") == "I knew\n"
  expect sheet("33", "the sea\nand sky\n") == "the sea\n\n"
}

test "words to add are blanks on new lines, six to a line" {
  expect sheet("1234567", each("I", "I\n")) == "I\n__ ___ ____ _____ ______ _______\n"
  expect sheet("1111111", "") == "_ _ _ _ _ _\n_\n"
  expect sheet("12", "I\r\n\r\n") == "I\r\n\r\n__\n"
  expect sheet("12", "\u{feff}") == "\u{feff}_ __\n"
}

test "everything else stays byte for byte" {
  before = "\u{feff}\t\u{fb01}ne cafe\u{301}--\r\n4    4\r\n\r\n __'_ _a\u{1b}b_ "
  expect sheet("44321", "{before}sparrow…") == "{before}_…"
}
