// Lines up a draft's word lengths with the lengths that the digits ask for, in the fewest slips.
//
// This is Ukkonen's method for edit distance. It finds how far the draft can be read with no slips,
// then with one, and so on, so a long poem with few slips takes little work.
part proofs/align

// The columns say how many words and how many digits a slip uses up.
pub table Kind | words: Size | digits: Size {
  wrong_length | 1           | 1
  missing      | 0           | 1
  extra        | 1           | 0
}

// `word` and `digit` count from 0. A missing word belongs just before `word`.
pub data Slip { kind: Kind, word: Size, digit: Size }

// `digits_spelled` is how many words the poem will have once its slips are mended.
pub data Alignment { slips: List<Slip>, digits_spelled: Size }

// What a reader meets, going through a draft: the word at this position, which fits, or a slip.
pub type Step = fits(Size) | slip(Slip)

// The word that the step is at. For a missing word, that's the next one.
pub fn Step.word(self) -> Size {
  match self {
    :fits(word) => word
    :slip(slip) => slip.word
  }
}

// The slips in order, with the words that none of them blames in between.
pub fn Alignment.steps(self, word_count: Size) -> List<Step> {
  proved require every slip in @slips { slip.word < word_count }

  claim result == steps_up_to(@slips, word_count)
  claim every step in result {
    step.word() < word_count and if step is :slip(slip) { @slips.has(slip) } else { true }
  }

  var steps = List<Step>(), next: Int = 0
  for at, slip in @slips {
    invariant next >= 0
      and every end: Size { steps + fitting(next, end) == steps_up_to(@slips[..at], end) }

    spec before = steps
    for word in next..slip.word {
      invariant steps == before + fitting(next, word)

      steps.push(:fits(word))
    }

    steps.push(:slip(slip))
    next = slip.word + slip.kind.words
  }

  spec before = steps
  for word in next..word_count {
    invariant steps == before + fitting(next, word)

    steps.push(:fits(word))
  }

  steps
}

// The word lengths that a step leaves in the mended poem.
pub spec fn left_by(step: Step, lengths: [Size], wanted: [Size]) -> [Size] {
  match step {
    :fits(word) => if word < lengths.size { [lengths[word]] } else { [] }
    :slip(slip) => if slip.kind != :extra and slip.digit < wanted.size {
      [wanted[slip.digit]]
    } else {
      []
    }
  }
}

// The steps have each slip and each word once, in order, and what they leave spells the digits.
pub proof fn steps_spell_the_digits(lengths: [Size], wanted: [Size], alignment: Alignment) {
  require explains(lengths, wanted, alignment.slips, lengths.size, alignment.digits_spelled)
  require every slip in alignment.slips { slip.word < lengths.size }

  claim if alignment.steps(lengths.size) returns steps {
    steps.flat_map(slips_in) == alignment.slips
      and steps.flat_map(words_in) == range_list(0, lengths.size)
      and steps.flat_map(step => left_by(step, lengths, wanted))
        == wanted[..alignment.digits_spelled]
  }

  steps_follow_the_slips(lengths, wanted, alignment.slips, lengths.size, alignment.digits_spelled)
}

spec fn slips_in(step: Step) -> [Slip] {
  if step is :slip(slip) { [slip] } else { [] }
}

spec fn words_in(step: Step) -> [Int] {
  if step is :slip(slip) and slip.kind == :missing { [] } else { [step.word()] }
}

// The words from `from` up to `to` all fit the digits that are `offset` places on from them.
pub spec fn in_step(lengths: [Size], wanted: [Size], from: Int, to: Int, offset: Int) -> Bool {
  0 <= from <= to <= lengths.size
    and 0 <= from + offset
    and to + offset <= wanted.size
    and every word in from..to { lengths[word] == wanted[word + offset] }
}

// Apart from these slips, the words before `word` spell the digits before `digit`.
pub spec fn explains(
  lengths: [Size],
  wanted: [Size],
  slips: [Slip],
  word: Int,
  digit: Int,
) -> Bool {
  claim if result { 0 <= word <= lengths.size and 0 <= digit <= wanted.size }
  claim if result { -slips.size <= digit - word <= slips.size }

  last = slips.last() else return word == digit and in_step(lengths, wanted, 0, word, 0)
  next_word = if last.kind is :missing { last.word } else { last.word + 1 }
  next_digit = if last.kind is :extra { last.digit } else { last.digit + 1 }
  next_digit - next_word == digit - word
    and in_step(lengths, wanted, next_word, word, digit - word)
    and explains(lengths, wanted, slips[..slips.size - 1], last.word, last.digit)
}

// It has fewer slips, or else as many and spells at least as many digits.
pub spec fn is_as_good(chosen: Alignment, other: Alignment) -> Bool {
  chosen.slips.size < other.slips.size
    or (chosen.slips.size == other.slips.size and chosen.digits_spelled >= other.digits_spelled)
}

// No other reading of the whole draft is better.
pub spec fn is_best(chosen: Alignment, lengths: [Size], wanted: [Size]) -> Bool {
  every other: Alignment {
    if explains(lengths, wanted, other.slips, lengths.size, other.digits_spelled) {
      is_as_good(chosen, other)
    }
  }
}

// The slip is at one of the first `words` words, and uses no digit past the last.
pub spec fn is_inside(slip: Slip, words: Int, wanted: [Size]) -> Bool {
  slip.word < words and slip.digit + slip.kind.digits <= wanted.size
}

// How many written words these slips call wrong or extra. A blank isn't written.
pub spec fn words_blamed(slips: [Slip], is_written: [Bool]) -> Int {
  slips.count(slip => slip.kind != :missing and is_written.get(slip.word) == true)
}

// The slips are a row of extra words, from this one on.
pub spec fn are_extra_from(slips: [Slip], word: Int) -> Bool {
  every at, slip in slips { slip.kind == :extra and slip.word == word + at }
}

// What a poet has after doing as each slip says. They start from the last, so that no position
// moves before its turn.
pub spec fn once_mended(lengths: [Size], wanted: [Size], slips: [Slip]) -> [Size] {
  decreases slips.size

  last = slips.last() else return lengths
  if last.word + last.kind.words > lengths.size { return [] }
  if last.digit + last.kind.digits > wanted.size { return [] }

  poem = match last.kind {
    :wrong_length => lengths.with_item_at(last.word, wanted[last.digit])
    :missing => lengths[..last.word] + [wanted[last.digit]] + lengths[last.word..]
    :extra => lengths.without(last.word)
  }

  once_mended(poem, wanted, slips[..slips.size - 1])
}

// How far the draft can be read with this many slips. A reading's offset is its digit's position
// minus its word's, and `words` has the furthest word for each offset from -slips to slips.
type Frontier { slips: Size, words: List<Size> }

// At worst every word is a slip, so no more words than that can be missing.
pub fn digits_needed(word_count: Size) -> Int { 2 * word_count }

// The draft may stop at any digit, but can't go past the last. Of the alignments with the fewest
// slips, this returns one that spells the most digits, since adding a word spoils less of the
// poet's work than changing one.
pub fn align(lengths: [Size], wanted: [Size]) -> Alignment {
  claim explains(lengths, wanted, result.slips, lengths.size, result.digits_spelled)
  claim result.digits_spelled <= digits_needed(lengths.size)
  claim result.slips.size <= lengths.size
  claim every slip in result.slips { is_inside(slip, lengths.size, wanted) }
  claim is_best(result, lengths, wanted) by { every_reading_is_reached(lengths, wanted) }
  claim result.slips.is_empty() == in_step(lengths, wanted, 0, lengths.size, 0)

  // A draft that's in step for all the digits and goes on has its extra words at the end.
  claim if in_step(lengths, wanted, 0, wanted.size, 0) {
    result.slips.size == lengths.size - wanted.size and are_extra_from(result.slips, wanted.size)
  }

  start = Frontier { slips: 0, words: [read_on(lengths, wanted, 0, 0)] }
  var frontier = start
  loop {
    // The prover can find these, but they say why the first reading to finish has the fewest slips.
    invariant is_frontier(lengths, wanted, frontier)
    invariant is_unfinished(lengths, wanted, frontier.slips)
    invariant frontier.slips <= lengths.size
    decreases lengths.size - frontier.slips

    if frontier.words.find_last_where(word => word == lengths.size) is some(at) {
      // A reading that runs past the last digit does as well by calling those words extra.
      offset = min(at - frontier.slips, wanted.size - lengths.size)
      proof ends_at_last_digit(lengths, wanted, frontier.slips, at - frontier.slips)
      slips = trace_back(lengths, wanted, start, frontier.slips, offset)
      proof path_explains(lengths, wanted, slips, offset)
      prove if in_step(lengths, wanted, 0, wanted.size, 0) {
        slips.size == lengths.size - wanted.size and are_extra_from(slips, wanted.size)
      } by {
        reach_by_extras(lengths, wanted, lengths.size - wanted.size)
        extras_come_last(lengths, wanted, slips)
      }

      return Alignment { slips, digits_spelled: lengths.size + offset }
    }

    proof slips_make_progress(lengths, wanted, frontier.slips)
    frontier = frontier.next(lengths, wanted)
  }
}

// Reads on from a word for as long as the draft stays in step, and returns where that ends.
fn read_on(lengths: [Size], wanted: [Size], from: Int, offset: Int) -> Size {
  proved require 0 <= from <= lengths.size, 0 <= from + offset, offset <= lengths.size

  claim result == run_end(lengths, wanted, from, offset)

  end = min(lengths.size, wanted.size - offset)
  var word = from
  while word < end and lengths[word] == wanted[word + offset] { word += 1 }

  word
}

// The frontier for one more slip.
fn Frontier.next(self, lengths: [Size], wanted: [Size]) -> Frontier {
  proved require is_frontier(lengths, wanted, self), is_unfinished(lengths, wanted, @slips + 1)

  claim result.slips == @slips + 1 and is_frontier(lengths, wanted, result)

  proof slips_make_progress(lengths, wanted, @slips)
  slips = @slips + 1
  var words = List<Size>()
  for at in 0..2 * slips + 1 {
    invariant words.size == at

    offset = at - slips
    words.push(read_on(lengths, wanted, @word_after(@best_slip(offset), offset), offset))
  }

  Frontier { slips, words }
}

// The kind of slip that gets furthest into the draft, of those that lead to this offset.
fn Frontier.best_slip(self, offset: Int) -> Kind {
  proved require offset.abs() <= @slips + 1

  wrong_length = @word_after(:wrong_length, offset)
  missing = @word_after(:missing, offset)
  extra = @word_after(:extra, offset)
  if wrong_length >= max(missing, extra) { return :wrong_length }
  if missing >= extra { :missing } else { :extra }
}

// Returns -1 at the frontier's edges, where this kind of slip has no reading to start from.
fn Frontier.word_after(self, kind: Kind, offset: Int) -> Int {
  proved require offset.abs() <= @slips + 1

  word = @words.get(@slips + offset_before(kind, offset)) else return -1
  word + kind.words
}

fn offset_before(kind: Kind, offset: Int) -> Int {
  proved require Int.min_value() < offset < Int.max_value()

  offset + kind.words - kind.digits
}

// Returns the `count` slips that lead from `start` to this offset. Keeping every frontier for this
// would take gigabytes if a long draft were far out of step, so they're worked out again by halves.
fn trace_back(
  lengths: [Size],
  wanted: [Size],
  start: Frontier,
  count: Size,
  offset: Int,
) -> List<Slip> {
  proved require is_frontier(lengths, wanted, start),
    is_unfinished(lengths, wanted, start.slips + count)
  proved require -(start.slips + count) <= offset <= start.slips + count

  claim result.size == count
  claim is_path(lengths, wanted, result, start.slips, offset)

  if count == 0 { return [] }
  if count == 1 {
    kind = start.best_slip(offset)
    word = start.word_after(kind, offset) - kind.words
    return [Slip { kind, word, digit: word + offset_before(kind, offset) }]
  }

  half = count / 2
  var middle = copy start
  for done in 0..half {
    invariant middle.slips == start.slips + done and is_frontier(lengths, wanted, middle)

    middle = middle.next(lengths, wanted)
  }

  later = trace_back(lengths, wanted, middle, count - half, offset)
  earlier = trace_back(lengths, wanted, start, half, later[0].digit - later[0].word)
  earlier + later
}
