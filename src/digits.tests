import ./number

fn shown(text: Str, count: Size) -> Text { expand(number.parse(text), count).text() }

expect shown("22/7", 8) == "3.1428571"
expect shown("2/3", 4) == ".6666"
expect shown("1/70", 4) == ".0142"
expect shown("1/4", 5) == ".25000"
expect shown("0", 2) == ".00"
expect shown("1", 3) == "1.00"
expect shown("1000", 4) == "1000"
expect shown("1990", 2) == "19…"
expect shown("99999999999999999999999/100000000000000000000000", 25) == ".9999999999999999999999900"

test "a fraction's digits are those of one big division" (top: u32, bottom: u32, places: u8) {
  divisor = Nat.from_u64(u64(bottom) + 1)
  scaled = Nat.from_u64(top).mul(Nat.from_u64(10).pow(Int(places) + 1))
  division = scaled.div_rem(divisor) else panic("the divisor is at least 1")
  expected = division.quotient.decimal().pad_start(Int(places) + 1, '0')
  point = expected.size - places - 1
  expect shown("{top}/{divisor}", expected.size) == "{expected[..point]}.{expected[point..]}"
}
