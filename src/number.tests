fn fraction(numerator: u64, denominator: u64) -> Number {
  Number { numerator: Nat.from_u64(numerator), denominator: Nat.from_u64(denominator) }
}

expect parse("1990") == fraction(1990, 1)
expect parse("07/14") == fraction(7, 14)
expect parse("1/00") fails Problem.zero_denominator

test "anything else is refused" {
  text = each("", "/", "1/", "/2", "1/2/3", "-1", "+1", "1.5", "1 /2", "pi")
  expect parse(text) fails Problem.unreadable
}
