// Breaks a tie between readings of a draft that has blanks, so that the poet's own words are
// spared.
//
// `align` can't do this, since it keeps whatever fits, and a blank that fits may have to make way
// for a word. So this fills in a table of edit distances, with a row for each word. The number of
// slips is known by now, which leaves only a band along the table's diagonal.
part proofs/sparing

import ./align { Alignment, Slip, explains, is_best, is_inside, words_blamed }

// A reading costs `slip_cost` for each slip, and 1 more for each written word that it blames.
type Cost = i128 where 0 <= it <= impossible

const slip_cost: i128 = 1 << 57  // No draft has this many words, so fewer slips always cost less.
const impossible: i128 = 1 << 120

// The readings that are never more than `behind` digits behind their words, or `ahead` digits
// ahead.
type Band { lengths: [Size], is_written: [Bool], wanted: [Size], behind: Size, ahead: Size }
  where is_written.size == lengths.size

// The least cost of reading the words before `word`, for each count of digits from `first` on.
type Row { word: Size, first: Size, costs: List<Cost> }

// The slips in a stretch of a reading, which starts at `digit`.
type Stretch { digit: Size, slips: List<Slip> }

// Keeping every row would take gigabytes if a long draft were far out of step. So only this many
// are kept, and those between them are worked out again.
const rows_kept = 64

// Of the readings with as many slips and digits as `found`, returns one that blames the fewest
// written words.
pub fn spare_words(
  take found: Alignment,
  lengths: [Size],
  is_written: [Bool],
  wanted: [Size],
) -> Alignment {
  proved require is_written.size == lengths.size
  proved require explains(lengths, wanted, found.slips, lengths.size, found.digits_spelled)
  proved require every slip in found.slips { is_inside(slip, lengths.size, wanted) }
  proved require is_best(found, lengths, wanted)

  claim result.slips.size == found.slips.size and result.digits_spelled == found.digits_spelled
  claim explains(lengths, wanted, result.slips, lengths.size, result.digits_spelled)
  claim every slip in result.slips { is_inside(slip, lengths.size, wanted) }
  claim every other: List<Slip> {
    if explains(lengths, wanted, other, lengths.size, found.digits_spelled)
        and other.size == found.slips.size {
      words_blamed(result.slips, is_written) <= words_blamed(other, is_written)
    }
  }

  // The reading is only changed to spare a word.
  claim result == found
    or words_blamed(result.slips, is_written) < words_blamed(found.slips, is_written)

  blamed = count_blamed(found.slips, is_written)
  if blamed == 0 { return found }

  // A reading that strays further than this hasn't enough slips left to come back.
  offset = found.digits_spelled - lengths.size
  band = Band {
    lengths,
    is_written,
    wanted,
    behind: (found.slips.size - offset) / 2,
    ahead: (found.slips.size + offset) / 2,
  }

  proof cheapest_is_best(band, found)
  slips = band.trace_back(band.first_row(), lengths.size, found.digits_spelled).slips
  if count_blamed(slips, is_written) < blamed { Alignment { ..found, slips } } else { found }
}

fn count_blamed(slips: [Slip], is_written: [Bool]) -> Size {
  claim result == words_blamed(slips, is_written)

  slips.count(slip => slip.kind != :missing and is_written.get(slip.word) == true)
}

// The cost of calling this word wrong or extra.
fn Band.blaming(self, word: Size) -> i128 {
  proved require word < @lengths.size

  if @is_written[word] { slip_cost + 1 } else { slip_cost }
}

fn Row.cost(self, digit: Int) -> Cost {
  proved require digit >= -1

  @costs.get(digit - @first) else impossible
}

// Before the first word, each digit is a missing word.
fn Band.first_row(self) -> Row {
  claim result.word == 0 and is_row(self, result)

  costs = List.filled_by(min(@ahead, @wanted.size) + 1, digit => Cost(digit * slip_cost))
  Row { word: 0, first: 0, costs }
}

fn Band.next_row(self, row: Row) -> Row {
  proved require is_row(self, row), row.word < @lengths.size

  claim result.word == row.word + 1 and is_row(self, result)

  word = row.word + 1
  first = max(word - @behind, 0)
  length = @lengths[row.word]
  blaming = @blaming(row.word)
  var costs = List<Cost>(), cost: Cost = impossible
  for digit in first..min(word + @ahead, @wanted.size) + 1 {
    invariant costs.size == digit - first and cost == least(self, word, digit - 1)

    fits = digit > 0 and @wanted[digit - 1] == length
    paired = row.cost(digit - 1) + if fits { 0 } else { blaming }
    extra = row.cost(digit) + blaming
    missing = cost + slip_cost
    cost = min(min(paired, extra), missing)
    costs.push(cost)
  }

  Row { word, first, costs }
}

// The stretch from `start` up to the word `end`, of the cheapest reading that gets there at
// `digit`.
fn Band.trace_back(self, start: Row, end: Size, digit: Size) -> Stretch {
  proved require is_row(self, start), start.word < end, follows_word(self, end, digit)

  claim follows_word(self, start.word, result.digit)
  claim cheapest(self, end, digit) == cheapest(self, start.word, result.digit) + result.slips
  decreases end - start.word

  if end == start.word + 1 { return @step_back(start, digit) }

  stride = (end - start.word).ceil_div(rows_kept)
  kept = @rows_from(start, end, stride)
  var stretch = Stretch { digit, slips: [] }, reached = end
  for at, row in reverse kept {
    invariant reached == if at < kept.size { kept[at].word } else { end }
    invariant cheapest(self, end, digit) == cheapest(self, reached, stretch.digit) + stretch.slips

    earlier = @trace_back(row, reached, stretch.digit)
    stretch = Stretch { digit: earlier.digit, slips: earlier.slips + stretch.slips }
    reached = row.word
  }

  stretch
}

// One row in every `stride`, from `start` up to the word `end`.
fn Band.rows_from(self, start: Row, end: Size, stride: Size) -> List<Row> {
  proved require is_row(self, start), start.word < end <= @lengths.size, stride >= 1

  claim result.size > 0 and result[0].word == start.word
  claim end <= result[result.size - 1].word + stride
  claim every row in result { is_row(self, row) and row.word < end }
  claim every at in 1..result.size { result[at].word == result[at - 1].word + stride }

  var row = copy start
  var kept: List<Row> = [row]
  while row.word + stride < end {
    invariant kept.size > 0 and kept[0].word == start.word and kept[kept.size - 1].word == row.word
    decreases end - row.word

    from = row.word
    for word in from..from + stride {
      invariant row.word == word and is_row(self, row)

      row = @next_row(row)
    }

    kept.push(row)
  }

  kept
}

// The stretch that's just the row's own word, and any that are missing before it. A tie goes to a
// slip, so that slips come as late in the draft as they can.
fn Band.step_back(self, row: Row, digit: Size) -> Stretch {
  proved require is_row(self, row), follows_word(self, row.word + 1, digit)

  claim follows_word(self, row.word, result.digit)
  claim cheapest(self, row.word + 1, digit) == cheapest(self, row.word, result.digit) + result.slips

  word = row.word
  fits = digit > 0 and @wanted[digit - 1] == @lengths[word]
  paired = row.cost(digit - 1) + if fits { 0 } else { @blaming(word) }
  var slips = List<Slip>(), from = digit
  if row.cost(digit) + @blaming(word) <= paired {
    slips.push(Slip { kind: :extra, word, digit })
  } else {
    from -= 1
    if not fits { slips.push(Slip { kind: :wrong_length, word, digit: from }) }
  }

  while row.cost(from) == row.cost(from - 1) + slip_cost {
    invariant cheapest(self, word + 1, digit) == cheapest(self, word, from) + slips
    decreases from

    from -= 1
    slips.insert(0, Slip { kind: :missing, word, digit: from })
  }

  Stretch { digit: from, slips }
}
