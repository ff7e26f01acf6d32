import ./number

fn shown(text: Str, count: Size) -> Text { expand(number.parse(text), count).text() }

expect shown("22/7", 8) == "3.1428571"
expect shown("2/3", 4) == ".6666"
expect shown("1/70", 4) == ".0142"
expect shown("1/4", 5) == ".25000"
expect shown("0", 2) == ".00"
expect shown("1", 3) == "1.00"
expect shown("1000", 4) == "1000"
expect shown("1990", 2) == "19…"
expect shown("99999999999999999999999/100000000000000000000000", 25) == ".9999999999999999999999900"

// The next digit is 9, so rounding would end this in 57.
expect shown("sqrt:2", 39) == "1.41421356237309504880168872420969807856"
expect shown("sqrt:1990-07-14", 4) == "4461"
expect shown("sqrt:144", 4) == "12.00"
expect shown("sqrt:100", 3) == "10.0"
expect shown("sqrt:1/9", 4) == ".3333"
expect shown("sqrt:1/1000", 4) == ".0316"
expect shown("sqrt:0", 2) == ".00"
expect shown("sqrt:99999999999999999999", 21) == "9999999999.99999999994"

test "a root's digits are those of one big square root" (top: u32, bottom: u32, places: u8) {
  divisor = Nat.from_u64(u64(bottom) + 1)
  scaled = Nat.from_u64(top).mul(Nat.from_u64(100).pow(Int(places) + 1))
  division = scaled.div_rem(divisor) else panic("the divisor is at least 1")
  expected = division.quotient.sqrt().decimal().pad_start(Int(places) + 1, '0')
  point = expected.size - places - 1
  expect shown("sqrt:{top}/{divisor}", expected.size) == "{expected[..point]}.{expected[point..]}"
}

test "a fraction's digits are those of one big division" (top: u32, bottom: u32, places: u8) {
  divisor = Nat.from_u64(u64(bottom) + 1)
  scaled = Nat.from_u64(top).mul(Nat.from_u64(10).pow(Int(places) + 1))
  division = scaled.div_rem(divisor) else panic("the divisor is at least 1")
  expected = division.quotient.decimal().pad_start(Int(places) + 1, '0')
  point = expected.size - places - 1
  expect shown("{top}/{divisor}", expected.size) == "{expected[..point]}.{expected[point..]}"
}
