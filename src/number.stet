// A customer's number, and how it's written on the command line.
import big { Nat }
import system
import time

// A fraction, or the square root of one.
pub data Number { numerator: Nat, denominator: Nat, is_root: Bool } where not denominator.is_zero()

pub table Problem  | message: Str {
  unreadable       | "write it as in sqrt:2, sqrt:1990-07-14 or 22/7"
  bad_date         | "a date has to be a real one, written as YYYY-MM-DD"
  zero_denominator | "a fraction can't be over zero"
}

pub fn parse(text: Str) -> Number {
  (top, bottom) = text.trim_prefix("sqrt:").cut('/')
  numerator = parse_whole(top)
  denominator = parse_whole(bottom else "1")
  if denominator.is_zero() { fail Problem.zero_denominator }

  Number { numerator, denominator, is_root: text.starts_with("sqrt:") }
}

// A date stands for its eight digits, so 1990-07-14 is 19900714.
fn parse_whole(text: Str) -> Nat {
  if text.count("-") == 2 {
    if time.Date.parse(text) is none { fail Problem.bad_date }
    return parse_digits(text.replace("-", ""))
  }

  parse_digits(text)
}

fn parse_digits(text: Str) -> Nat {
  Nat.parse_decimal(text, system.no_limit) else fail Problem.unreadable
}
