// Checks a draft against a number.
import ./align { Alignment }
import ./digits { Expansion, letters_for, stands_for }
import ./number { Number }
import ./words { Placed }

// How many digits past the draft's end are worked out, to tell the poet what comes next.
pub const lookahead = 5

pub data Checked { expansion: Expansion, alignment: Alignment }

pub fn check(draft: [Placed], number: Number) -> Checked {
  claim digits.is_exact(result.expansion, number)
  claim result.expansion.digits.size >= result.alignment.digits_spelled + lookahead
  claim result.alignment.slips.is_empty() == every at, placed in draft {
    stands_for(words.letter_count(placed.word.text), result.expansion.digits[at])
  }

  claim align.explains(
    draft.map(placed => placed.word.letters),
    result.expansion.digits.map(digit => letters_for(digit)),
    result.alignment.slips,
    draft.size,
    result.alignment.digits_spelled,
  )

  expansion = digits.expand(number, align.digits_needed(draft.size) + lookahead)
  lengths = draft.map(placed => placed.word.letters)
  wanted = expansion.digits.map(digit => letters_for(digit))
  Checked { expansion, alignment: align.align(lengths, wanted) }
}

// The length of the word that stands for the digit at this position.
pub fn Checked.letters_at(self, digit: Size) -> Size { letters_for(@expansion.digits[digit]) }
