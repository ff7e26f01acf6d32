import ./typing { Short }

data Typed { length: Short, is_blank: Bool }

// A whole number's digits are the lengths that it asks for.
fn aligned(draft: [Typed], wanted: [Short]) -> Alignment {
  text = draft.map(typed => (if typed.is_blank { "_" } else { "a" }).repeat(typed.length)).join(" ")
  target = number.parse(wanted.map(length => "{length}").join(""))
  check(drafts.read_draft(text, with_blanks: true), target, wanted.size).alignment
}

// How many slips a reading has, and how many written words they blame.
type Score = (Int, Int)

fn blaming(score: Score, typed: Typed) -> Score {
  (score.0 + 1, if typed.is_blank { score.1 } else { score.1 + 1 })
}

// The whole textbook table. Item n is the best score of the readings that spell n digits.
fn best_scores(draft: [Typed], wanted: [Short]) -> List<Score> {
  var row = List.filled_by(wanted.size + 1, digit => (Int(digit), 0))
  for typed in draft {
    var next: List<Score> = [blaming(row[0], typed)]
    for digit, needed in wanted {
      paired = if typed.length == needed { row[digit] } else { blaming(row[digit], typed) }
      missing = (next[digit].0 + 1, next[digit].1)
      next.push([paired, missing, blaming(row[digit + 1], typed)].sorted()[0])
    }

    row = next
  }

  row
}

fn expect_best_reading(draft: [Typed], wanted: [Short]) {
  alignment = aligned(draft, wanted)
  scores = best_scores(draft, wanted)
  fewest = scores.sorted()[0].0
  blamed = alignment.slips.count(slip => slip.kind != :missing and not draft[slip.word].is_blank)
  expect scores.find_last_where(score => score.0 == fewest) == alignment.digits_spelled
  expect scores[alignment.digits_spelled] == (alignment.slips.size, blamed)
}

test "a draft with blanks has the fewest slips, the most digits, and then the fewest words blamed" (
  before: [Typed],
  blank: Short,
  after: [Typed],
  first: Short,
  rest: [Short],
) {
  expect_best_reading(before + [Typed { length: blank, is_blank: true }] + after, [first] + rest)
}

test "words past the order are the extra ones, unless fewer written words can be blamed" (
  first: Typed,
  rest: [Typed],
  beyond: [Typed],
) {
  ordered = [first] + rest
  wanted = ordered.map(typed => typed.length)
  draft = ordered + beyond
  if best_scores(draft, wanted)[wanted.size].1 == beyond.count(typed => not typed.is_blank) {
    expect aligned(draft, wanted).slips.map(slip => (slip.kind, Int(slip.word)))
      == List.filled_by(beyond.size, at => (align.Kind.extra, wanted.size + at))
  } else {
    expect_best_reading(draft, wanted)
  }
}
