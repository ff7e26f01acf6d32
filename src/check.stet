// Checks a draft against a number.
part proofs/check

import ./align { Alignment, Slip, explains, is_as_good }
import ./chars
import ./digits { Expansion, lengths_for, letters_for, stands_for }
import ./drafts { Placed }
import ./number { Number }
import ./pattern
import ./sparing

// How many digits past the draft's end are worked out, to tell the poet what comes next.
pub const lookahead = 5

// How many words a customer has ordered.
pub type Order = Int where it >= 1

pub data Checked { expansion: Expansion, alignment: Alignment, order: Order? }

// The length of the word that stands for the digit at this position.
pub fn Checked.letters_at(self, digit: Size) -> Size {
  proved require digit < @expansion.digits.size

  letters_for(@expansion.digits[digit])
}

// How many words the poem will be short of its order, once it's mended.
pub fn Checked.words_to_add(self) -> Int {
  ordered = @order else return 0
  ordered - @alignment.digits_spelled
}

pub fn Checked.passes(self, draft: [Placed]) -> Bool {
  @alignment.slips.is_empty()
    and @words_to_add() == 0
    and not draft.any(placed => placed.word.is_blank())
}

// A poem of this many words isn't too long.
pub spec fn is_within(count: Int, order: Order?) -> Bool {
  if order is some(ordered) { count <= ordered } else { true }
}

// The letters in a word, or the underscores in a blank.
pub spec fn length_of(text: Str) -> Size {
  if chars.letter_count(text) > 0 {
    chars.letter_count(text)
  } else {
    text.bytes.count(byte => byte == '_')
  }
}

// The length of each word of a draft, counted from its text.
pub spec fn lengths_in(draft: [Placed]) -> [Size] {
  draft.map(placed => length_of(placed.word.text))
}

// Whether each word of a draft has letters, as a blank doesn't.
pub spec fn written_in(draft: [Placed]) -> [Bool] {
  draft.map(placed => chars.letter_count(placed.word.text) > 0)
}

// Apart from the alignment's slips, the whole draft spells the expansion's first digits.
pub spec fn accounts_for(alignment: Alignment, draft: [Placed], expansion: Expansion) -> Bool {
  explains(
    lengths_in(draft),
    lengths_for(expansion.digits),
    alignment.slips,
    draft.size,
    alignment.digits_spelled,
  )
}

// The draft's word lengths, once the poet has mended every slip.
pub spec fn mended_lengths(draft: [Placed], checked: Checked) -> [Size] {
  align.once_mended(
    lengths_in(draft),
    lengths_for(checked.expansion.digits),
    checked.alignment.slips,
  )
}

// The slip points at a word of the draft, and at a digit that has been worked out.
pub spec fn can_be_looked_up(slip: Slip, draft: [Placed], checked: Checked) -> Bool {
  slip.word < draft.size and slip.digit < checked.expansion.digits.size
}

// All that a report looks up is there.
pub spec fn is_reportable(checked: Checked, draft: [Placed]) -> Bool {
  checked.expansion.digits.size >= checked.alignment.digits_spelled + lookahead
    and every slip in checked.alignment.slips { can_be_looked_up(slip, draft, checked) }
}

pub fn check(draft: [Placed], number: Number, order: Order? = none) -> Checked {
  claim result.order == order and is_within(result.alignment.digits_spelled, order)
  claim digits.is_exact(result.expansion, number)
  claim is_reportable(result, draft)
  claim terminates
  claim result.alignment.slips.is_empty()
    == (is_within(draft.size, order) and every at, placed in draft {
      stands_for(length_of(placed.word.text), result.expansion.digits[at])
    })

  // A poem passes just when it has as many words as were ordered, each with its digit's letters.
  // A blank has none.
  claim result.passes(draft)
    == ((order is none or order == draft.size) and every at, placed in draft {
      stands_for(chars.letter_count(placed.word.text), result.expansion.digits[at])
    })

  claim accounts_for(result.alignment, draft, result.expansion)
  claim mended_lengths(draft, result)
      == lengths_for(result.expansion.digits)[..result.alignment.digits_spelled] by {
    align.mending_spells_the_digits(
      lengths_in(draft),
      lengths_for(result.expansion.digits),
      result.alignment.slips,
      draft.size,
      result.alignment.digits_spelled,
      [],
    )
  }

  // No other reading has fewer slips, however far along the digits the order lets it go.
  claim every other: Checked {
    if digits.is_exact(other.expansion, number)
        and accounts_for(other.alignment, draft, other.expansion)
        and is_within(other.alignment.digits_spelled, order) {
      is_as_good(result.alignment, other.alignment)
    }
  } by {
    needs_no_more_digits(
      draft,
      number,
      result.expansion,
      result.expansion.digits.size - lookahead,
      other,
    )
  }

  // If the draft has blanks, no reading that's as good blames fewer of its written words.
  claim every other: Checked {
    if written_in(draft).has(false)
        and digits.is_exact(other.expansion, number)
        and accounts_for(other.alignment, draft, other.expansion)
        and is_within(other.alignment.digits_spelled, order)
        and is_as_good(other.alignment, result.alignment) {
      align.words_blamed(result.alignment.slips, written_in(draft))
        <= align.words_blamed(other.alignment.slips, written_in(draft))
    }
  } by {
    needs_no_more_digits(
      draft,
      number,
      result.expansion,
      result.expansion.digits.size - lookahead,
      other,
    )
  }

  // A draft that's in step for its whole order and goes on has its extra words at the end, unless
  // fewer written words are blamed than stand there.
  claim if order is some(ordered)
      and align.in_step(lengths_in(draft), lengths_for(result.expansion.digits), 0, ordered, 0) {
    align.are_extra_from(result.alignment.slips, ordered)
      or align.words_blamed(result.alignment.slips, written_in(draft))
        < written_in(draft)[ordered..].count_of(true)
  }

  needed = align.digits_needed(draft.size)
  usable = min(needed, order else needed)
  expansion = digits.expand(number, usable + lookahead)
  lengths = draft.map(placed => placed.word.length())
  wanted = expansion.digits.map(digit => letters_for(digit))
  prove lengths == lengths_in(draft) and wanted == lengths_for(expansion.digits)
  is_written = draft.map(placed => not placed.word.is_blank())
  prove is_written == written_in(draft)
  var alignment = align.align(lengths, wanted[..usable])
  proof align.extras_are_blamed(alignment.slips, is_written, usable)
  if is_written.has(false) {
    alignment = sparing.spare_words(alignment, lengths, is_written, wanted[..usable])
  }

  proof later_digits_are_ignored(
    lengths,
    wanted[..usable],
    wanted,
    alignment.slips,
    draft.size,
    alignment.digits_spelled,
  )
  Checked { expansion, alignment, order }
}

// Mend a draft's slips with any words of the right lengths, and the poem has none at its next
// check.
pub proof fn mended_poem_passes(draft: [Placed], poem: [Placed], number: Number, order: Order?) {
  claim if check(draft, number, order) returns first and check(poem, number, order) returns second {
    if lengths_in(poem) == mended_lengths(draft, first) { second.alignment.slips.is_empty() }
  }

  if check(draft, number, order) returns first and check(poem, number, order) returns second {
    if lengths_in(poem) == mended_lengths(draft, first) {
      same_lengths(number, first.expansion, second.expansion, poem.size)
    }
  }
}

// A poem with a word for each blank of the pattern passes just when every word fills its blank.
pub proof fn pattern_agrees_with_check(poem: [Placed], number: Number, per_line: Int) {
  require per_line >= 1

  claim if digits.expand(number, poem.size) returns expansion
      and pattern.draw(expansion.digits, per_line) returns page
      and check(poem, number) returns checked {
    checked.alignment.slips.is_empty() == (lengths_in(poem) == pattern.blanks_in(page))
  }

  if digits.expand(number, poem.size) returns expansion and check(poem, number) returns checked {
    same_lengths(number, expansion, checked.expansion, poem.size)
  }
}

// Take one word out of a poem that passes. Unless the rest still does, that's one missing word.
pub proof fn one_missing_word_is_one_slip(
  poem: [Placed],
  draft: [Placed],
  left_out: Size,
  number: Number,
  order: Order?,
) {
  require left_out < poem.size, lengths_in(draft) == lengths_in(poem).without(left_out)

  claim if check(poem, number, order) returns whole and check(draft, number, order) returns short {
    if whole.alignment.slips.is_empty() and not short.alignment.slips.is_empty() {
      short.alignment.slips is [slip] and slip.kind == :missing
    }
  }

  if check(poem, number, order) returns whole and check(draft, number, order) returns short {
    if whole.alignment.slips.is_empty() {
      dropped = Alignment {
        slips: [Slip { kind: :missing, word: left_out, digit: left_out }],
        digits_spelled: poem.size,
      }

      prove accounts_for(dropped, draft, whole.expansion)
      other = Checked { expansion: whole.expansion, alignment: dropped, order }
      prove is_as_good(short.alignment, other.alignment)
    }
  }
}
