// A customer's number, and how it's written on the command line.
part proofs/number

import big { Nat }
import system
import time

// A fraction, or the square root of one.
pub data Number { numerator: Nat, denominator: Nat, is_root: Bool } where not denominator.is_zero()

pub table Problem  | message: Str {
  unreadable       | "write it as in sqrt:2, sqrt:1990-07-14 or 22/7"
  bad_date         | "a date has to be a real one, written as YYYY-MM-DD"
  zero_denominator | "a fraction can't be over zero"
}

// The whole number that a text's digits make, whatever is between them.
pub spec fn value_in(text: [u8]) -> Int {
  value_of_digits(text.filter(byte => byte.is_digit()), 10)
}

// The digits before any slash are the numerator, and those after it the denominator.
pub spec fn is_written_as(number: Number, text: Str) -> Bool {
  (top, bottom) = text.bytes.cut('/')
  number.is_root == text.starts_with("sqrt:")
    and number.numerator.value() == value_in(top)
    and number.denominator.value() == if bottom is some(below) { value_in(below) } else { 1 }
}

pub fn parse(text: Str) -> Number {
  claim if succeeds { is_written_as(result, text) }
  claim terminates

  (top, bottom) = text.trim_prefix("sqrt:").cut('/')
  prove text.bytes.cut('/').0
    == if text.starts_with("sqrt:") { "sqrt:".bytes + top.bytes } else { top.bytes }
  numerator = parse_whole(top)
  denominator = parse_whole(bottom else "1")
  if denominator.is_zero() { fail Problem.zero_denominator }

  Number { numerator, denominator, is_root: text.starts_with("sqrt:") }
}

// A date stands for its eight digits, so 1990-07-14 is 19900714.
fn parse_whole(text: Str) -> Nat {
  claim if succeeds { result.value() == value_in(text) } by { dashes_are_not_digits(text) }

  if text.count("-") == 2 {
    if time.Date.parse(text) is none { fail Problem.bad_date }
    return parse_digits(text.replace("-", ""))
  }

  parse_digits(text)
}

fn parse_digits(text: Str) -> Nat {
  claim if succeeds { result.value() == value_in(text) }

  Nat.parse_decimal(text, system.no_limit) else fail Problem.unreadable
}
