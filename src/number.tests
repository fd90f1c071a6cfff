fn fraction(text: Str) -> Text {
  number = Number.read(text) else return "unreadable"
  "{number.numerator}/{number.denominator}"
}

test "decimals are read exactly" {
  expect fraction("12") == "12/1"
  expect fraction("-0.50") == "-50/100"
  expect fraction("1.0E-4") == "10/100000"
  expect fraction("+.5e3") == "500/1"
  expect fraction("0.028349523125000000001") == "28349523125000000001/1000000000000000000000"
}

test "nothing else is a number" {
  text =
    each("", "-", ".", "e5", "1,5", "5 kg", "NaN", "inf", "0x10", "1e999999999", "1e-999999999")
  expect Number.read(text) is none
}
