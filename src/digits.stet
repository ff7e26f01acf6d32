// Works out a number's decimal digits one at a time, in whole numbers only. No digit depends on how
// many were asked for.
import big { Nat }
import ./number { Number }

pub type Digit = Int where 0 <= it <= 9

// How many letters a word needs, to stand for this digit.
pub fn letters_for(digit: Digit) -> Size {
  if digit == 0 { 10 } else { digit }
}

pub data Expansion {
  before_point: Size,  // This is 0 for a number below 1, and may be more than `digits` holds.
  digits: List<Digit>,
}

pub fn expand(number: Number, count: Int) -> Expansion {
  // Move the point left until the number is below 1, so that every digit is found in the same way.
  // One place in a root is two places in its square.
  place = Nat.from_u64(if number.is_root { 100 } else { 10 })
  var divisor = number.denominator, before_point = 0
  while number.numerator.compare(divisor) >= 0 {
    divisor = divisor.mul(place)
    before_point += 1
  }

  digits = if number.is_root {
    root_digits(number.numerator, divisor, count)
  } else {
    fraction_digits(number.numerator, divisor, count)
  }

  Expansion { before_point, digits }
}

// Long division.
fn fraction_digits(numerator: Nat, divisor: Nat, count: Int) -> List<Digit> {
  ten = Nat.from_u64(10)
  var digits = List<Digit>(), remainder = numerator
  for _ in 0..count {
    remainder = remainder.mul(ten)
    var digit = 0
    while remainder.checked_sub(divisor) is some(rest) {
      remainder = rest
      digit += 1
    }

    digits.push(digit)
  }

  digits
}

// The schoolbook square root. If the digits so far make the whole number `root`, then adding 1 to
// it adds 2 × root + 1 to its square. Each digit is how many such steps the remainder can pay for.
fn root_digits(numerator: Nat, divisor: Nat, count: Int) -> List<Digit> {
  ten = Nat.from_u64(10)
  hundred = Nat.from_u64(100)
  var digits = List<Digit>(), remainder = numerator
  var doubled = Nat.zero()  // 2 × root × divisor
  for _ in 0..count {
    remainder = remainder.mul(hundred)
    doubled = doubled.mul(ten)
    var digit = 0
    loop {
      step = doubled.add(divisor)
      remainder = remainder.checked_sub(step) else break
      doubled = step.add(divisor)
      digit += 1
    }

    digits.push(digit)
  }

  digits
}

// If the digits stop short of the point, "…" says so, since 44 would misstate 4461.
pub fn Expansion.text(self) -> Text {
  var text = ""
  for at, digit in @digits {
    if at == @before_point { text.push('.') }
    text.add_int(digit)
  }

  if @digits.size < @before_point { text.add("…") }
  text
}
