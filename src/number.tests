fn fraction(numerator: u64, denominator: u64) -> Number {
  Number {
    numerator: Nat.from_u64(numerator),
    denominator: Nat.from_u64(denominator),
    is_root: false,
  }
}

expect parse("1990") == fraction(1990, 1)
expect parse("07/14") == fraction(7, 14)
expect parse("1/00") fails Problem.zero_denominator
expect parse("sqrt:2/3") == Number { ..fraction(2, 3), is_root: true }
expect parse("sqrt:1990-07-14") == Number { ..fraction(19900714, 1), is_root: true }
expect parse("2000-02-29/7") == fraction(20000229, 7)

test "a mistyped birthday is refused" {
  expect parse(each("1900-02-29", "1990-14-07", "14-07-1990", "1990-7-4")) fails Problem.bad_date
}

test "anything else is refused" {
  text = each(
    "",
    "/",
    "1/",
    "/2",
    "1/2/3",
    "-1",
    "+1",
    "1.5",
    "1 /2",
    "pi",
    "sqrt:",
    "sqrt:-2",
    "sqrt:sqrt:2",
  )
  expect parse(text) fails Problem.unreadable
}
