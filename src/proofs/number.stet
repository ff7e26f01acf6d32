// Why a date has the value of its digits.
part of number

proof fn dashes_are_not_digits(text: [u8]) {
  claim text.replace("-", "").filter(byte => byte.is_digit())
    == text.filter(byte => byte.is_digit())
  decreases text.size

  if text.find_bytes("-") is some(at) { dashes_are_not_digits(text[at + 1..]) }
}
