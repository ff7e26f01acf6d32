import ./typing { Short }

const pi: List<Size> = [3, 1, 4, 1, 5, 9, 2, 6, 5, 3, 5, 8, 9, 7, 9, 3, 2, 3, 8, 4]

fn against_pi(lengths: [Size]) -> Text {
  align(lengths, pi).slips.map(slip => "{slip.kind.name} {slip.word} {slip.digit}").join(", ")
}

expect against_pi([]) == ""
expect against_pi([3, 1, 4, 1, 5]) == ""
expect against_pi([3, 1, 1, 5, 9, 2]) == "missing 2 2"
expect against_pi([1, 4, 1, 5]) == "missing 0 0"
expect against_pi([3, 1, 7, 4, 1, 5]) == "extra 2 2"
expect against_pi([3, 1, 7, 1, 5]) == "wrong_length 2 2"
expect against_pi([3, 1, 4, 7]) == "wrong_length 3 3"
expect against_pi([3, 4, 1, 5, 7, 2, 6, 6, 5, 3]) == "missing 1 1, wrong_length 4 5, extra 7 8"

test "words past the last digit are extra, even if they're like those before" {
  expect align([3, 3, 3, 3], [3, 3]).slips
    == [Slip { kind: :extra, word: 2, digit: 2 }, Slip { kind: :extra, word: 3, digit: 2 }]
}

test "no word is missing if that would take the poem past the last digit" {
  expect align([3, 1, 1], pi[..4]).slips == [Slip { kind: :missing, word: 2, digit: 2 }]
  expect align([3, 1, 1], pi[..3]).slips == [Slip { kind: :wrong_length, word: 2, digit: 2 }]
}

test "the steps go through every word, with a missing one before the word that follows it" {
  expect align([3, 4, 7, 5, 9], pi).steps(5) == [
    :fits(0),
    :slip(Slip { kind: :missing, word: 1, digit: 1 }),
    :fits(1),
    :slip(Slip { kind: :wrong_length, word: 2, digit: 3 }),
    :fits(3),
    :fits(4),
  ]
}

// Digits that go round in a cycle, as a fraction's do.
fn cycled(first: Short, rest: [Short], count: Size) -> List<Size> {
  List.filled_by(count, at => {
    turn = at % (rest.size + 1)
    Size(if turn == 0 { first } else { rest[turn - 1] })
  })
}

// The textbook table of edit distances. Item n is the distance to the first n digits.
fn distances(lengths: [Size], wanted: [Size]) -> List<Int> {
  var row = List.filled_by(wanted.size + 1, digit => Int(digit))
  for length in lengths {
    var next: List<Int> = [row[0] + 1]
    for digit, needed in wanted {
      replaced = row[digit] + if length == needed { 0 } else { 1 }
      next.push(min(replaced, min(row[digit + 1], next[digit]) + 1))
    }

    row = next
  }

  row
}

// Does as the poet is told, starting from the end so that positions don't move.
fn mended(lengths: [Size], slips: [Slip], wanted: [Size]) -> List<Size> {
  var poem = copy lengths
  for slip in reverse slips {
    match slip.kind {
      :wrong_length => poem[slip.word] = wanted[slip.digit]
      :missing => poem.insert(slip.word, wanted[slip.digit])
      :extra => _ = poem.remove(slip.word)
    }
  }

  poem
}

test "the slips mend the poem, and no fewer would" (draft: [Short], first: Short, rest: [Short]) {
  lengths = draft.map(length => Size(length))
  alignment = align(lengths, cycled(first, rest, digits_needed(lengths.size)))

  // The model gets more digits, to show that `digits_needed` are enough.
  wanted = cycled(first, rest, 3 * lengths.size + 3)
  row = distances(lengths, wanted)
  expect mended(lengths, alignment.slips, wanted) == wanted[..alignment.digits_spelled]
  expect row.min() == alignment.slips.size
  expect row.find_last_where(distance => distance == alignment.slips.size)
    == alignment.digits_spelled
}

test "the same goes for digits that end" (draft: [Short], digits: [Short]) {
  lengths = draft.map(length => Size(length))
  wanted = digits.map(length => Size(length))
  alignment = align(lengths, wanted)
  row = distances(lengths, wanted)
  expect mended(lengths, alignment.slips, wanted) == wanted[..alignment.digits_spelled]
  expect row.min() == alignment.slips.size
  expect row.find_last_where(distance => distance == alignment.slips.size)
    == alignment.digits_spelled
}

test "one missing word is one slip, and is called missing" (first: Short, rest: [Short]) {
  wanted = cycled(first, rest, 24)
  for left_out in 0..12 {
    lengths = wanted[..left_out] + wanted[left_out + 1..12]
    expected: List<Kind> = if wanted[..11] == lengths { [] } else { [:missing] }
    expect align(lengths, wanted).slips.map(slip => slip.kind) == expected
  }
}
