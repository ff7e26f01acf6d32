// Why the alignment explains the draft, and why no shorter one does.
part of align

spec fn run_end(lengths: [Size], wanted: [Size], word: Int, offset: Int) -> Int {
  claim result >= word
  claim result == word or (result <= lengths.size and result + offset <= wanted.size)
  decreases lengths.size - word

  fits = 0 <= word < lengths.size
    and 0 <= word + offset < wanted.size
    and lengths[word] == wanted[word + offset]
  if fits { run_end(lengths, wanted, word + 1, offset) } else { word }
}

// What a frontier holds for an offset. Outside the frontier it's -2, so that no slip starts there.
spec fn reach(lengths: [Size], wanted: [Size], slips: Int, offset: Int) -> Int {
  claim if -slips <= offset <= slips { result >= 0 and result + offset >= 0 } else { result == -2 }
  decreases slips

  if not (-slips <= offset <= slips) { return -2 }
  if slips == 0 { return run_end(lengths, wanted, 0, 0) }

  wrong_length = reach(lengths, wanted, slips - 1, offset) + 1
  missing = reach(lengths, wanted, slips - 1, offset - 1)
  extra = reach(lengths, wanted, slips - 1, offset + 1) + 1
  run_end(lengths, wanted, max(wrong_length, max(missing, extra)), offset)
}

spec fn is_frontier(lengths: [Size], wanted: [Size], frontier: Frontier) -> Bool {
  frontier.words.size == 2 * frontier.slips + 1 and every at, word in frontier.words {
    word == reach(lengths, wanted, frontier.slips, at - frontier.slips)
  }
}

// No reading with fewer slips than this gets to the end of the draft.
spec fn is_unfinished(lengths: [Size], wanted: [Size], slips: Int) -> Bool {
  every fewer in 0..slips {
    every offset in -fewer..=fewer { reach(lengths, wanted, fewer, offset) < lengths.size }
  }
}

// The slip starts on the frontier for `before` slips, and leads to this offset on the next.
spec fn is_link(lengths: [Size], wanted: [Size], slip: Slip, before: Int, offset: Int) -> Bool {
  -before <= slip.digit - slip.word <= before
    and slip.word == reach(lengths, wanted, before, slip.digit - slip.word)
    and offset == slip.digit + slip.kind.digits - slip.word - slip.kind.words
    and reach(lengths, wanted, before + 1, offset)
      == run_end(lengths, wanted, slip.word + slip.kind.words, offset)
}

// Each slip leads to the next, and the last to this offset.
spec fn is_path(lengths: [Size], wanted: [Size], slips: [Slip], before: Int, offset: Int) -> Bool {
  every at, slip in slips {
    is_link(
      lengths,
      wanted,
      slip,
      before + at,
      if at + 1 < slips.size { slips[at + 1].digit - slips[at + 1].word } else { offset },
    )
  }
}

// Each slip gets at least one word further at offset 0, so there are never more slips than words.
proof fn slips_make_progress(lengths: [Size], wanted: [Size], slips: Int) {
  require slips >= 0

  claim reach(lengths, wanted, slips, 0) >= slips
  decreases slips

  if slips > 0 { slips_make_progress(lengths, wanted, slips - 1) }
}

// Past the last digit nothing fits, so a reading gets as far by spelling one digit fewer.
proof fn one_digit_fewer(lengths: [Size], wanted: [Size], slips: Int, offset: Int) {
  require -slips <= offset <= slips, reach(lengths, wanted, slips, offset) + offset > wanted.size

  claim reach(lengths, wanted, slips, offset - 1) >= reach(lengths, wanted, slips, offset)
  decreases slips

  if slips > 0
      and offset + 1 < slips
      and reach(lengths, wanted, slips - 1, offset + 1) + offset + 1 > wanted.size {
    one_digit_fewer(lengths, wanted, slips - 1, offset + 1)
  }
}

// If a reading gets through the draft by going past the last digit, so does one that ends there.
proof fn ends_at_last_digit(lengths: [Size], wanted: [Size], slips: Int, offset: Int) {
  require reach(lengths, wanted, slips, offset) >= lengths.size

  claim reach(lengths, wanted, slips, min(offset, wanted.size - lengths.size)) >= lengths.size
  decreases lengths.size + offset

  if lengths.size + offset > wanted.size {
    one_digit_fewer(lengths, wanted, slips, offset)
    ends_at_last_digit(lengths, wanted, slips, offset - 1)
  }
}

// Once the digits are used up, each extra word gets one word further.
proof fn reach_by_extras(lengths: [Size], wanted: [Size], slips: Int) {
  require slips >= 0, in_step(lengths, wanted, 0, wanted.size, 0)

  claim reach(lengths, wanted, slips, -slips) == wanted.size + slips
  decreases slips

  if slips > 0 { reach_by_extras(lengths, wanted, slips - 1) }
}

proof fn extras_come_last(lengths: [Size], wanted: [Size], slips: [Slip]) {
  require in_step(lengths, wanted, 0, wanted.size, 0),
    is_path(lengths, wanted, slips, 0, -slips.size)

  claim are_extra_from(slips, wanted.size)

  if slips.size > 0 { extras_come_last(lengths, wanted, slips[..slips.size - 1]) }
}

pub proof fn extras_are_blamed(slips: [Slip], is_written: [Bool], word: Int) {
  claim if are_extra_from(slips, word) and 0 <= word <= is_written.size - slips.size {
    words_blamed(slips, is_written) == is_written[word..word + slips.size].count_of(true)
  }

  if slips.size > 0 { extras_are_blamed(slips[..slips.size - 1], is_written, word) }
}

proof fn path_explains(lengths: [Size], wanted: [Size], slips: [Slip], offset: Int) {
  require -slips.size <= offset <= slips.size
  require reach(lengths, wanted, slips.size, offset) + offset <= wanted.size
  require is_path(lengths, wanted, slips, 0, offset), is_unfinished(lengths, wanted, slips.size)

  claim explains(
    lengths,
    wanted,
    slips,
    reach(lengths, wanted, slips.size, offset),
    reach(lengths, wanted, slips.size, offset) + offset,
  )

  if slips.last() is some(last) {
    path_explains(lengths, wanted, slips[..slips.size - 1], last.digit - last.word)
  }
}

// A run that starts inside a stretch that's in step, or past it, gets at least to its end.
proof fn run_covers(lengths: [Size], wanted: [Size], from: Int, to: Int, word: Int, offset: Int) {
  require in_step(lengths, wanted, from, to, offset), word >= from

  claim run_end(lengths, wanted, word, offset) >= to
  decreases to - word

  if word < to { run_covers(lengths, wanted, from, to, word + 1, offset) }
}

proof fn reach_is_furthest(lengths: [Size], wanted: [Size], slips: [Slip], word: Int, digit: Int) {
  claim if explains(lengths, wanted, slips, word, digit) {
    -slips.size <= digit - word <= slips.size
      and word <= reach(lengths, wanted, slips.size, digit - word)
  }

  if not explains(lengths, wanted, slips, word, digit) { return }
  offset = digit - word
  if slips.last() is some(last) {
    reach_is_furthest(lengths, wanted, slips[..slips.size - 1], last.word, last.digit)

    // The prover can do without this step, but it's why only the furthest reading has to be kept.
    wrong_length = reach(lengths, wanted, slips.size - 1, offset) + 1
    missing = reach(lengths, wanted, slips.size - 1, offset - 1)
    extra = reach(lengths, wanted, slips.size - 1, offset + 1) + 1
    run_covers(
      lengths,
      wanted,
      last.word + last.kind.words,
      word,
      max(wrong_length, max(missing, extra)),
      offset,
    )
  }
}

// Every reading of the whole draft shows on the frontier for its number of slips.
proof fn every_reading_is_reached(lengths: [Size], wanted: [Size]) {
  claim every other: Alignment {
    if explains(lengths, wanted, other.slips, lengths.size, other.digits_spelled) {
      lengths.size <= reach(lengths, wanted, other.slips.size, other.digits_spelled - lengths.size)
    }
  } by {
    reach_is_furthest(lengths, wanted, other.slips, lengths.size, other.digits_spelled)
  }
}

// `rest` is the end of the poem, which has been mended already.
pub proof fn mending_spells_the_digits(
  lengths: [Size],
  wanted: [Size],
  slips: [Slip],
  word: Int,
  digit: Int,
  rest: [Size],
) {
  require explains(lengths, wanted, slips, word, digit)

  claim once_mended(lengths[..word] + rest, wanted, slips) == wanted[..digit] + rest

  if slips.last() is some(last) {
    mending_spells_the_digits(
      lengths,
      wanted,
      slips[..slips.size - 1],
      last.word,
      last.digit,
      wanted[last.digit..digit] + rest,
    )
  }
}

spec fn fitting(from: Int, to: Size) -> [Step] {
  decreases to

  if to <= from or to == 0 { [] } else { fitting(from, to - 1) + [Step.fits(to - 1)] }
}

spec fn steps_up_to(slips: [Slip], end: Size) -> [Step] {
  last = slips.last() else return fitting(0, end)
  steps_up_to(slips[..slips.size - 1], last.word)
    + [Step.slip(last)]
    + fitting(last.word + last.kind.words, end)
}

proof fn fitting_words_stay(lengths: [Size], wanted: [Size], from: Int, to: Size, offset: Int) {
  require in_step(lengths, wanted, from, to, offset)

  claim fitting(from, to).flat_map(slips_in) == []
  claim fitting(from, to).flat_map(words_in) == range_list(from, to)
  claim fitting(from, to).flat_map(step => left_by(step, lengths, wanted))
    == wanted[from + offset..to + offset]
  decreases to

  if to > from { fitting_words_stay(lengths, wanted, from, to - 1, offset) }
}

proof fn steps_follow_the_slips(
  lengths: [Size],
  wanted: [Size],
  slips: [Slip],
  word: Size,
  digit: Int,
) {
  require explains(lengths, wanted, slips, word, digit)

  claim steps_up_to(slips, word).flat_map(slips_in) == slips
  claim steps_up_to(slips, word).flat_map(words_in) == range_list(0, word)
  claim steps_up_to(slips, word).flat_map(step => left_by(step, lengths, wanted)) == wanted[..digit]

  if slips.last() is some(last) {
    steps_follow_the_slips(lengths, wanted, slips[..slips.size - 1], last.word, last.digit)
    fitting_words_stay(lengths, wanted, last.word + last.kind.words, word, digit - word)
  } else {
    fitting_words_stay(lengths, wanted, 0, word, 0)
  }
}
