// Why what holds of the digits that a check works out holds of all the number's digits.
part of check

// Two exact expansions ask for the same lengths, as far as both go.
proof fn same_lengths(number: Number, a: Expansion, b: Expansion, count: Int) {
  require digits.is_exact(a, number), digits.is_exact(b, number)
  require 0 <= count <= min(a.digits.size, b.digits.size)

  claim lengths_for(a.digits)[..count] == lengths_for(b.digits)[..count]

  if a.digits.size <= b.digits.size {
    digits.longer_keeps_earlier_digits(number, a, b)
  } else {
    digits.longer_keeps_earlier_digits(number, b, a)
  }
}

// A reading that goes past two digits for each word has more slips than there are words.
proof fn needs_no_more_digits(
  draft: [Placed],
  number: Number,
  own: Expansion,
  usable: Int,
  other: Checked,
) {
  require digits.is_exact(own, number),
    min(2 * draft.size, other.alignment.digits_spelled) <= usable <= own.digits.size
  require digits.is_exact(other.expansion, number)
  require accounts_for(other.alignment, draft, other.expansion)

  claim other.alignment.slips.size > draft.size
    or explains(
      lengths_in(draft),
      lengths_for(own.digits)[..usable],
      other.alignment.slips,
      draft.size,
      other.alignment.digits_spelled,
    )

  spelled = other.alignment.digits_spelled
  if spelled <= 2 * draft.size {
    same_lengths(number, own, other.expansion, spelled)
    later_digits_are_ignored(
      lengths_in(draft),
      lengths_for(other.expansion.digits),
      lengths_for(own.digits)[..usable],
      other.alignment.slips,
      draft.size,
      spelled,
    )
  }
}

proof fn later_digits_are_ignored(
  lengths: [Size],
  wanted: [Size],
  other: [Size],
  slips: [Slip],
  word: Int,
  digit: Int,
) {
  require explains(lengths, wanted, slips, word, digit)
  require digit <= other.size, wanted[..digit] == other[..digit]

  claim explains(lengths, other, slips, word, digit)

  if slips.last() is some(last) {
    later_digits_are_ignored(lengths, wanted, other, slips[..slips.size - 1], last.word, last.digit)
  }
}
