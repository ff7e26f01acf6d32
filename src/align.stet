// Lines up a draft's word lengths with the lengths that the digits ask for, in the fewest slips.
//
// This is Ukkonen's method for edit distance. It finds how far the draft can be read with no slips,
// then with one, and so on, so a long poem with few slips takes little work.

// The columns say how many words and how many digits a slip uses up.
pub table Kind | words: Size | digits: Size {
  wrong_length | 1           | 1
  missing      | 0           | 1
  extra        | 1           | 0
}

// `word` and `digit` count from 0. A missing word belongs just before `word`.
pub data Slip { kind: Kind, word: Size, digit: Size }

// `digits_spelled` is how many words the poem will have once its slips are mended.
pub data Alignment { slips: List<Slip>, digits_spelled: Size }

// How far the draft can be read with this many slips. A reading's offset is its digit's position
// minus its word's, and `words` has the furthest word for each offset from -slips to slips.
type Frontier { slips: Size, words: List<Int> }

// At worst every word is a slip, so no more words than that can be missing.
pub fn digits_needed(word_count: Size) -> Int { 2 * word_count }

// The draft may stop at any digit. Of the alignments with the fewest slips, this returns one that
// spells the most digits, since adding a word spoils less of the poet's work than changing one.
pub fn align(lengths: [Size], wanted: [Size]) -> Alignment {
  require wanted.size >= digits_needed(lengths.size)

  start = Frontier { slips: 0, words: [read_on(lengths, wanted, 0, 0)] }
  var frontier = start
  loop {
    if frontier.words.find_last_where(word => word == lengths.size) is some(at) {
      offset = at - frontier.slips
      slips = trace_back(lengths, wanted, start, frontier.slips, offset)
      return Alignment { slips, digits_spelled: lengths.size + offset }
    }

    frontier = frontier.next(lengths, wanted)
  }
}

// Reads on from a word for as long as the draft stays in step, and returns where that ends.
fn read_on(lengths: [Size], wanted: [Size], from: Int, offset: Int) -> Int {
  var word = from
  while word < lengths.size and lengths[word] == wanted[word + offset] { word += 1 }

  word
}

// The frontier for one more slip.
fn Frontier.next(self, lengths: [Size], wanted: [Size]) -> Frontier {
  slips = @slips + 1
  var words = List<Int>()
  for at in 0..2 * slips + 1 {
    offset = at - slips
    words.push(read_on(lengths, wanted, @word_after(@best_slip(offset), offset), offset))
  }

  Frontier { slips, words }
}

// The kind of slip that gets furthest into the draft, of those that lead to this offset.
fn Frontier.best_slip(self, offset: Int) -> Kind {
  wrong_length = @word_after(:wrong_length, offset)
  missing = @word_after(:missing, offset)
  extra = @word_after(:extra, offset)
  if wrong_length >= max(missing, extra) { return :wrong_length }
  if missing >= extra { :missing } else { :extra }
}

// Returns -1 at the frontier's edges, where this kind of slip has no reading to start from.
fn Frontier.word_after(self, kind: Kind, offset: Int) -> Int {
  word = @words.get(@slips + offset_before(kind, offset)) else return -1
  word + kind.words
}

fn offset_before(kind: Kind, offset: Int) -> Int { offset + kind.words - kind.digits }

// Returns the `count` slips that lead from `start` to this offset. Keeping every frontier for this
// would take gigabytes if a long draft were far out of step, so they're worked out again by halves.
fn trace_back(
  lengths: [Size],
  wanted: [Size],
  start: Frontier,
  count: Size,
  offset: Int,
) -> List<Slip> {
  if count == 0 { return [] }
  if count == 1 {
    kind = start.best_slip(offset)
    word = start.word_after(kind, offset) - kind.words
    return [Slip { kind, word, digit: word + offset_before(kind, offset) }]
  }

  half = count / 2
  var middle = copy start
  for _ in 0..half { middle = middle.next(lengths, wanted) }

  later = trace_back(lengths, wanted, middle, count - half, offset)
  trace_back(lengths, wanted, start, half, later[0].digit - later[0].word) + later
}
