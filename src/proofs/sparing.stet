// Why the cheapest reading in the band explains the draft, and why none that ties with it blames
// less.
part of sparing

spec fn is_in_band(band: Band, word: Int, digit: Int) -> Bool {
  0 <= word <= band.lengths.size
    and 0 <= digit <= band.wanted.size
    and -band.behind <= digit - word <= band.ahead
}

spec fn is_fit(band: Band, word: Int, digit: Int) -> Bool {
  0 <= word < band.lengths.size
    and 0 <= digit < band.wanted.size
    and band.lengths[word] == band.wanted[digit]
}

spec fn blame(band: Band, word: Int) -> Int {
  if band.is_written.get(word) == true { slip_cost + 1 } else { slip_cost }
}

spec fn pairing(band: Band, word: Int, digit: Int) -> Int {
  if is_fit(band, word, digit) { 0 } else { blame(band, word) }
}

// What the table holds for a word and a digit.
spec fn least(band: Band, word: Int, digit: Int) -> Int {
  claim if is_in_band(band, word, digit) {
    0 <= result <= (word + digit) * (slip_cost + 1)
  } else {
    result == impossible
  }

  decreases word + digit + 2

  if not is_in_band(band, word, digit) { return impossible }
  if word == 0 { return digit * slip_cost }

  paired = least(band, word - 1, digit - 1) + pairing(band, word - 1, digit - 1)
  extra = least(band, word - 1, digit) + blame(band, word - 1)
  missing = least(band, word, digit - 1) + slip_cost
  min(min(paired, extra), missing)
}

spec fn is_row(band: Band, row: Row) -> Bool {
  row.word <= band.lengths.size
    and row.first == max(row.word - band.behind, 0)
    and row.first + row.costs.size
      == max(row.first, min(row.word + band.ahead, band.wanted.size) + 1)
    and every at, cost in row.costs { cost == least(band, row.word, row.first + at) }
}

// The cheapest reading that gets here doesn't end in a missing word.
spec fn follows_word(band: Band, word: Int, digit: Int) -> Bool {
  is_in_band(band, word, digit)
    and least(band, word, digit) != least(band, word, digit - 1) + slip_cost
}

// The slips that are met in going back through the table from here.
spec fn cheapest(band: Band, word: Int, digit: Int) -> [Slip] {
  decreases word + digit + 2

  if not is_in_band(band, word, digit) or word + digit == 0 { return [] }
  if not follows_word(band, word, digit) {
    return cheapest(band, word, digit - 1) + [Slip { kind: :missing, word, digit: digit - 1 }]
  }

  if least(band, word, digit) == least(band, word - 1, digit) + blame(band, word - 1) {
    return cheapest(band, word - 1, digit) + [Slip { kind: :extra, word: word - 1, digit }]
  }

  earlier = cheapest(band, word - 1, digit - 1)
  if is_fit(band, word - 1, digit - 1) { return earlier }
  earlier + [Slip { kind: :wrong_length, word: word - 1, digit: digit - 1 }]
}

spec fn cost_of(band: Band, slips: [Slip]) -> Int {
  slips.size * slip_cost + words_blamed(slips, band.is_written)
}

proof fn cheapest_explains(band: Band, word: Int, digit: Int) {
  require is_in_band(band, word, digit)

  claim explains(band.lengths, band.wanted, cheapest(band, word, digit), word, digit)
  claim cost_of(band, cheapest(band, word, digit)) == least(band, word, digit)
  claim every slip in cheapest(band, word, digit) {
    is_inside(slip, if follows_word(band, word, digit) { word } else { word + 1 }, band.wanted)
  }

  decreases word + digit

  if word + digit == 0 { return }
  if not follows_word(band, word, digit) {
    cheapest_explains(band, word, digit - 1)
  } else if least(band, word, digit) == least(band, word - 1, digit) + blame(band, word - 1) {
    cheapest_explains(band, word - 1, digit)
  } else {
    cheapest_explains(band, word - 1, digit - 1)
  }
}

proof fn fitting_words_are_free(band: Band, from: Int, to: Int, offset: Int) {
  require align.in_step(band.lengths, band.wanted, from, to, offset)

  claim least(band, to, to + offset) <= least(band, from, from + offset)
  decreases to - from

  if from < to { fitting_words_are_free(band, from, to - 1, offset) }
}

// A reading with too few slips to leave the band and come back costs no less than the table says.
proof fn none_is_cheaper(band: Band, slips: [Slip], word: Int, digit: Int) {
  require explains(band.lengths, band.wanted, slips, word, digit)
  require slips.size + (digit - word) <= 2 * band.ahead + 1
  require slips.size - (digit - word) <= 2 * band.behind + 1

  claim least(band, word, digit) <= cost_of(band, slips)
  claim words_blamed(slips, band.is_written) <= word

  if slips.last() is some(last) {
    none_is_cheaper(band, slips[..slips.size - 1], last.word, last.digit)
    fitting_words_are_free(band, last.word + last.kind.words, word, digit - word)
  } else {
    fitting_words_are_free(band, 0, word, 0)
  }
}

// No reading has fewer slips than `found`, and one with more would cost more. So the cheapest has
// as many, and the rest of its cost is the words that it blames.
proof fn cheapest_is_best(band: Band, found: Alignment) {
  spec words = band.lengths.size
  spec digits = found.digits_spelled

  require explains(band.lengths, band.wanted, found.slips, words, digits)
  require band.ahead == (found.slips.size + (digits - words)) / 2
  require band.behind == (found.slips.size - (digits - words)) / 2
  require is_best(found, band.lengths, band.wanted)

  claim cheapest(band, words, digits).size == found.slips.size
  claim explains(band.lengths, band.wanted, cheapest(band, words, digits), words, digits)
  claim follows_word(band, words, digits)
  claim every slip in cheapest(band, words, digits) { is_inside(slip, words, band.wanted) }
  claim every other: List<Slip> {
    if explains(band.lengths, band.wanted, other, words, digits)
        and other.size == found.slips.size {
      words_blamed(cheapest(band, words, digits), band.is_written)
        <= words_blamed(other, band.is_written)
    }
  } by {
    none_is_cheaper(band, other, words, digits)
  }

  cheapest_explains(band, words, digits)
  none_is_cheaper(band, found.slips, words, digits)

  // If it ended in a missing word, leaving that off would give a reading with fewer slips.
  if not follows_word(band, words, digits) { cheapest_explains(band, words, digits - 1) }
}
