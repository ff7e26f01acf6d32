import ./typing { typed_on, with_blanks_filled }

test "a draft's words know their places, and empty lines count" {
  draft = read_draft("a — b\r\n\r\nc\n")
  expect draft.map(placed => (placed.line, placed.place)) == [(1, 1), (1, 2), (3, 1)]
}

fn as_typed(text: Str) -> List<Text> {
  read_draft(text).map(placed => "{placed.span.cut_from(text)}")
}

expect as_typed("\u{feff}“Sea”—\u{fb01}ne\r\n\n  '(cafe\u{301})'...a.m.Rain ‘tin’")
  == ["Sea", "\u{fb01}ne", "cafe\u{301}", "a.m", "Rain", "tin"]

test "a draft's words know the bytes that they were typed as" (keys: [u8]) {
  keyboard = "aaB\u{fb01}..--''‘’()_1\u{301}—\u{feff}\r\n "
  text = typed_on(keyboard, keys)
  draft = read_draft(text)
  expect as_typed(text).map(typed => Word.new(typed)) == draft.map(placed => placed.word)
  expect draft.flat_map(placed => [placed.span.start, placed.span.end]).is_sorted()
}

test "blanks leave the words as they are, and each becomes one word when it's filled" (keys: [u8]) {
  keyboard = "aB____...--''‘’(),1\u{301}\n  "
  text = typed_on(keyboard, keys)
  draft = read_draft(text, with_blanks: true)
  expect draft.map(placed => placed.word).filter(word => not word.is_blank()) == split(text)
  expect read_draft(with_blanks_filled(text), with_blanks: true)
      .map(placed => (placed.span.start, placed.span.end, placed.word.letters))
    == draft.map(placed => (placed.span.start, placed.span.end, placed.word.length()))
}
