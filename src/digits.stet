// Works out a number's decimal digits one at a time, in whole numbers only. No digit depends on how
// many were asked for.
part proofs/digits

import big { Nat, power }
import ./number { Number }

pub type Digit = Int where 0 <= it <= 9

// How many letters a word needs, to stand for this digit.
pub fn letters_for(digit: Digit) -> Size {
  claim every letters: Size { stands_for(letters, digit) == (letters == result) }

  if digit == 0 { 10 } else { digit }
}

// The same rule, as a listener reads it back.
pub spec fn stands_for(letters: Int, digit: Int) -> Bool {
  1 <= letters <= 10 and letters % 10 == digit
}

// The word lengths that some digits ask for.
pub spec fn lengths_for(digits: [Digit]) -> [Size] { digits.map(digit => letters_for(digit)) }

pub type Places = Int where it >= 0

pub data Expansion {
  before_point: Places,  // This is 0 for a number below 1, and may be more than `digits` holds.
  digits: List<Digit>,
}

// The whole number that some digits make.
pub spec fn value_of(digits: [Digit]) -> Int {
  claim result >= 0

  last = digits.last() else return 0
  10 * value_of(digits[..digits.size - 1]) + last
}

// Roots are compared by their squares, which keeps everything in whole numbers.
pub spec fn raised(n: Int, is_root: Bool) -> Int {
  if is_root { n * n } else { n }
}

// `top / bottom`, or its root, is at least 0.`digits`, and less than that with 1 more in the last
// place.
pub spec fn is_cut_from(digits: [Digit], top: Int, bottom: Int, is_root: Bool) -> Bool {
  raised(value_of(digits), is_root) * bottom
    <= top * power(raised(10, is_root), digits.size)
    < raised(value_of(digits) + 1, is_root) * bottom
}

// The denominator that the number has once its point is moved this many places to the left.
pub spec fn shifted(number: Number, places: Int) -> Int {
  number.denominator.value() * power(raised(10, number.is_root), places)
}

// It takes just this many places to bring the number below 1.
pub spec fn has_whole_digits(number: Number, places: Int) -> Bool {
  number.numerator.value() < shifted(number, places)
    and every fewer in 0..places { shifted(number, fewer) <= number.numerator.value() }
}

pub spec fn is_exact(expansion: Expansion, number: Number) -> Bool {
  has_whole_digits(number, expansion.before_point)
    and is_cut_from(
      expansion.digits,
      number.numerator.value(),
      shifted(number, expansion.before_point),
      number.is_root,
    )
}

// Asking for more digits changes none of the earlier ones, and doesn't move the point.
pub proof fn longer_keeps_earlier_digits(number: Number, short: Expansion, long: Expansion) {
  require is_exact(short, number), is_exact(long, number), short.digits.size <= long.digits.size

  claim short.before_point == long.before_point
  claim short.digits == long.digits[..short.digits.size]

  cuts_agree(
    short.digits,
    long.digits,
    number.numerator.value(),
    shifted(number, short.before_point),
    number.is_root,
  )
}

pub fn expand(number: Number, count: Int) -> Expansion {
  require count >= 0

  claim result.digits.size == count
  claim is_exact(result, number)

  // Move the point left until the number is below 1, so that every digit is found in the same way.
  // One place in a root is two places in its square.
  place = Nat.from_u64(if number.is_root { 100 } else { 10 })
  var divisor = number.denominator, before_point = 0
  while number.numerator.compare(divisor) >= 0 {
    invariant before_point >= 0 and divisor.value() == shifted(number, before_point)
    invariant divisor.value() > 0
    decreases max(number.numerator.value() + 1 - divisor.value(), 0)

    divisor = divisor.mul(place)
    before_point += 1
  }

  digits = if number.is_root {
    root_digits(number.numerator, divisor, count)
  } else {
    fraction_digits(number.numerator, divisor, count)
  }

  Expansion { before_point, digits }
}

// Long division.
fn fraction_digits(numerator: Nat, divisor: Nat, count: Int) -> List<Digit> {
  proved require count >= 0, numerator.value() < divisor.value()

  claim result.size == count
  claim is_cut_from(result, numerator.value(), divisor.value(), false)

  ten = Nat.from_u64(10)
  var digits = List<Digit>(), remainder = numerator
  for done in 0..count {
    invariant digits.size == done and remainder.value() < divisor.value()
    invariant value_of(digits) * divisor.value() + remainder.value()
      == numerator.value() * power(10, done)

    remainder = remainder.mul(ten)
    var digit = 0
    while remainder.checked_sub(divisor) is some(rest) {
      invariant (10 * value_of(digits) + digit) * divisor.value() + remainder.value()
        == numerator.value() * power(10, done + 1)
      decreases remainder.value()

      remainder = rest
      digit += 1
    }

    digits.push(digit)
  }

  digits
}

// The schoolbook square root. If the digits so far make the whole number `root`, then adding 1 to
// it adds 2 × root + 1 to its square. Each digit is how many such steps the remainder can pay for.
fn root_digits(numerator: Nat, divisor: Nat, count: Int) -> List<Digit> {
  proved require count >= 0, numerator.value() < divisor.value()

  claim result.size == count
  claim is_cut_from(result, numerator.value(), divisor.value(), true)

  ten = Nat.from_u64(10)
  hundred = Nat.from_u64(100)
  var digits = List<Digit>(), remainder = numerator
  var doubled = Nat.zero()  // 2 × root × divisor
  for done in 0..count {
    invariant digits.size == done and remainder.value() < doubled.value() + divisor.value()
    invariant doubled.value() == 2 * value_of(digits) * divisor.value()
    invariant value_of(digits) * value_of(digits) * divisor.value() + remainder.value()
      == numerator.value() * power(100, done)

    remainder = remainder.mul(hundred)
    doubled = doubled.mul(ten)
    var digit = 0
    loop {
      invariant doubled.value() == 2 * (10 * value_of(digits) + digit) * divisor.value()
      invariant raised(10 * value_of(digits) + digit, true) * divisor.value() + remainder.value()
        == numerator.value() * power(100, done + 1)
      decreases remainder.value()

      step = doubled.add(divisor)
      remainder = remainder.checked_sub(step) else break
      doubled = step.add(divisor)
      digit += 1
    }

    digits.push(digit)
  }

  digits
}

// The digits that a reader finds in a text.
pub spec fn digits_in(text: [u8]) -> [Int] {
  text.filter(byte => byte.is_digit()).map(byte => Int(byte) - 48)
}

// If the digits stop short of the point, "…" says so, since 44 would misstate 4461.
pub fn Expansion.text(self) -> Text {
  claim digits_in(result) == @digits
  claim result.find('.') == if @before_point < @digits.size { some(@before_point) } else { none }

  var text = ""
  for at, digit in @digits {
    invariant digits_in(text) == @digits[..at]
    invariant if at <= @before_point {
      text.size == at and not text.has('.')
    } else {
      text.find('.') == @before_point
    }

    if at == @before_point { text.push('.') }
    text.add_int(digit)
  }

  if @digits.size < @before_point { text.add("…") }
  text
}
