// A customer's number, and how it's written on the command line.
import big { Nat }
import system

pub data Number { numerator: Nat, denominator: Nat } where not denominator.is_zero()

pub table Problem  | message: Str {
  unreadable       | "write it as in 1990 or 22/7"
  zero_denominator | "a fraction can't be over zero"
}

pub fn parse(text: Str) -> Number {
  (top, bottom) = text.cut('/')
  numerator = parse_whole(top)
  denominator = parse_whole(bottom else "1")
  if denominator.is_zero() { fail Problem.zero_denominator }

  Number { numerator, denominator }
}

fn parse_whole(text: Str) -> Nat {
  Nat.parse_decimal(text, system.no_limit) else fail Problem.unreadable
}
