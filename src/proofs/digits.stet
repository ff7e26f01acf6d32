// Why two exact expansions of one number agree.
part of digits

proof fn cuts_agree(short: [Digit], long: [Digit], top: Int, bottom: Int, is_root: Bool) {
  require short.size <= long.size, bottom > 0
  require is_cut_from(short, top, bottom, is_root), is_cut_from(long, top, bottom, is_root)

  claim short == long[..short.size]
  decreases long.size

  if short.size < long.size {
    cut_again(long, top, bottom, is_root)
    cuts_agree(short, long[..long.size - 1], top, bottom, is_root)
  } else {
    if value_of(short) < value_of(long) {
      raised_grows(value_of(short) + 1, value_of(long), bottom, is_root)
    }

    if value_of(long) < value_of(short) {
      raised_grows(value_of(long) + 1, value_of(short), bottom, is_root)
    }

    same_value_same_digits(short, long)
  }
}

// Dropping the last digit of a cut leaves a cut.
proof fn cut_again(digits: [Digit], top: Int, bottom: Int, is_root: Bool) {
  require digits.size > 0, bottom > 0, is_cut_from(digits, top, bottom, is_root)

  claim is_cut_from(digits[..digits.size - 1], top, bottom, is_root)

  earlier = value_of(digits[..digits.size - 1])
  raised_grows(10 * earlier, value_of(digits), bottom, is_root)
  raised_grows(value_of(digits) + 1, 10 * (earlier + 1), bottom, is_root)
}

proof fn raised_grows(low: Int, high: Int, factor: Int, is_root: Bool) {
  require 0 <= low <= high, factor > 0

  claim raised(low, is_root) * factor <= raised(high, is_root) * factor
}

proof fn same_value_same_digits(a: [Digit], b: [Digit]) {
  require a.size == b.size, value_of(a) == value_of(b)

  claim a == b

  if a.size > 0 { same_value_same_digits(a[..a.size - 1], b[..b.size - 1]) }
}
