import ./number

fn reported(number_text: Str, text: Str) -> Text {
  draft = drafts.read_draft(text)
  write(draft, check.check(draft, number.parse(number_text)), none)
}

const pi = "3141592653589793/1000000000000000"

expect reported(pi, "How I want a drink,\nalcoholic of course")
  == "In step. The poem spells 3.1415926\nNext word lengths: 5 3 5 8 9\n"

expect reported(pi, " \n***\n") == "The draft has no words yet.\nNext word lengths: 3 1 4 1 5\n"

test "each kind of slip is named, with its place" {
  expect reported(pi, "How want a drink,\n\nstrong of course,\nmy dear, after the heavy") == """
    line 1, word 2: a word of 1 letter is missing before "want"
    line 3, word 1: "strong" has 6 letters, but needs 9
    line 4, word 1: "my" is an extra word
    line 4, word 2: "dear" is an extra word
    4 slips. Once mended, the poem spells 3.1415926535
    Next word lengths: 8 9 7 9 3

    """
}

test "only a word of ten letters stands for 0" {
  expect reported("101", "A wanderlust, I").starts_with("In step. The poem spells 101\n")
  expect reported("101", "A wanderingly I")
    .starts_with("line 1, word 2: \"wanderingly\" has 11 letters, but needs 10\n1 slip.")
}

test "a word of eleven letters isn't a 1" {
  expect reported("111", "A wanderingly I").contains("has 11 letters, but needs 1\n")
}
