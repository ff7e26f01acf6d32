import ../typing { Short }
import ../words { counted, lengths }

test "a sentence may start straight after a period" {
  expect lengths("How I want a drink.Alcoholic of course") == [3, 1, 4, 1, 5, 9, 2, 6]
}

test "a period needs no space after it, unless it has a single letter on each side" {
  before = each(1..=3)
  after = each(1..=3)
  closing = each("", "”", ")")
  opening = each("", "“", "(")
  is_abbreviation = before == 1 and after == 1 and closing == "" and opening == ""
  expected: List<Size> = if is_abbreviation { [2] } else { [before, after] }
  expect lengths("{"a".repeat(before)}.{closing}{opening}{"B".repeat(after)}") == expected
}

test "an abbreviation is one word, with any ending" {
  expect counted("U.S.A. U.S.-made Jr.’s a.m.Rain") == "U.S.A=3 U.S.-made=6 Jr.’s=3 a.m=2 Rain=4"
  expect counted("sea.’Tis") == "sea=3 ’Tis=3"
}

// One letter, in each of the ways that it can be typed.
table Letter   | typed: Str {
  plain        | "a"
  capital      | "G"
  cyrillic     | "Ж"
  accent       | "É"
  loose_accent | "E\u{301}"
  rare_accent  | "q\u{301}"
}

table Joint   | typed: Str | is_hyphen: Bool {
  hyphen      | "-"        | true
  firm_hyphen | "\u{2011}" | true
  straight    | "'"        | false
  curly       | "’"        | false
  modifier    | "\u{2bc}"  | false
}

// A part of a word that leads up to the next, such as "ex-" or "l'".
data Lead { letters: Short, joint: Joint }

test "a period joins just the single letters, whatever leads up to the first" (
  leads: [Lead],
  letter: Letter,
  before: Short,
  after: Short,
) {
  start = leads.map(lead => letter.typed.repeat(lead.letters) + lead.joint.typed).join("")
  stands_alone = match leads.reversed() {
    [] => true
    [last] => last.joint.is_hyphen or last.letters == 1
    [last, earlier, ..] => last.joint.is_hyphen or (last.letters == 1 and earlier.joint.is_hyphen)
  }

  first = leads.sum(lead => lead.letters) + before
  is_joined = stands_alone and before == 1 and after == 1
  expected: List<Size> = if is_joined { [first + 1] } else { [first, after] }
  text = "{start}{letter.typed.repeat(before)}.{letter.typed.repeat(after)}."
  expect lengths(text) == expected
  expect lengths("(“{text}”)") == expected
}
