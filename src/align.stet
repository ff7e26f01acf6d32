// Lines up a draft's word lengths with the lengths that the digits ask for, in the fewest slips.
//
// This is Ukkonen's method for edit distance. It finds how far the draft can be read with no slips,
// then with one, and so on, so a long poem with few slips takes little work.

// The columns say how many words and how many digits a slip uses up.
pub table Kind | words: Size | digits: Size {
  wrong_length | 1           | 1
  missing      | 0           | 1
  extra        | 1           | 0
}

// `word` and `digit` count from 0. A missing word belongs just before `word`.
pub data Slip { kind: Kind, word: Size, digit: Size }

// `digits_spelled` is how many words the poem will have once its slips are mended.
pub data Alignment { slips: List<Slip>, digits_spelled: Size }

// One way to read the start of the draft, which has got as far as this word and this digit.
type Reading { word: Size, digit: Size, trail: Frozen<Trail> }

// A reading's slips, latest first. Readings share their earlier slips, and dead ends are freed.
type Trail = clean | slipped(Slip, Frozen<Trail>)

// At worst every word is a slip, so no more words than that can be missing.
pub fn digits_needed(word_count: Size) -> Int { 2 * word_count }

// The draft may stop at any digit. Of the alignments with the fewest slips, this returns one that
// spells the most digits, since adding a word spoils less of the poet's work than changing one.
pub fn align(lengths: [Size], wanted: [Size]) -> Alignment {
  require wanted.size >= digits_needed(lengths.size)

  // With n slips, a reading is from n digits behind its words to n ahead. The frontier has the
  // furthest reading for each of those offsets, in order.
  var frontier: List<Reading> = [read_on(0, 0, Frozen.of(Trail.clean), lengths, wanted)]
  loop {
    if frontier.last_where(reading => reading.word == lengths.size) is some(finished) {
      return Alignment { slips: slips_in(finished.trail.value), digits_spelled: finished.digit }
    }

    frontier = with_one_more_slip(frontier, lengths, wanted)
  }
}

fn with_one_more_slip(frontier: [Reading], lengths: [Size], wanted: [Size]) -> List<Reading> {
  var next = List<Reading>()
  for at in 0..frontier.size + 2 {
    kind = best_slip(frontier, at)
    from = frontier[source(at, kind)]
    trail = Frozen.of(Trail.slipped(Slip { kind, word: from.word, digit: from.digit }, from.trail))
    next.push(read_on(from.word + kind.words, from.digit + kind.digits, trail, lengths, wanted))
  }

  next
}

// The position in one frontier from which a slip of this kind leads to `at` in the next.
fn source(at: Int, kind: Kind) -> Int { at - 1 + kind.words - kind.digits }

// The kind of slip that gets furthest into the draft, of those that lead to `at`.
fn best_slip(frontier: [Reading], at: Int) -> Kind {
  wrong_length = word_after(frontier, at, :wrong_length)
  missing = word_after(frontier, at, :missing)
  extra = word_after(frontier, at, :extra)
  if wrong_length >= max(missing, extra) { return :wrong_length }
  if missing >= extra { :missing } else { :extra }
}

// Returns -1 at the frontier's edges, where a kind of slip has no reading to start from.
fn word_after(frontier: [Reading], at: Int, kind: Kind) -> Int {
  from = frontier.get(source(at, kind)) else return -1
  from.word + kind.words
}

// Reads on from a word and a digit for as long as they stay in step.
fn read_on(
  word: Size,
  digit: Size,
  take trail: Frozen<Trail>,
  lengths: [Size],
  wanted: [Size],
) -> Reading {
  var run = 0
  while word + run < lengths.size and lengths[word + run] == wanted[digit + run] { run += 1 }

  Reading { word: word + run, digit: digit + run, trail }
}

fn slips_in(trail: Trail) -> List<Slip> {
  var slips = List<Slip>(), rest = trail
  while rest is :slipped(slip, earlier) {
    slips.push(slip)
    rest = earlier.value
  }

  slips.reversed()
}
