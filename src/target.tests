fn is_liters(written: Str, expected: Str) -> Bool {
  size = BatchSize.read(written) else return false
  size.liters.over(Number.read(expected) else panic("a test gives a number")).compare(1) == 0
}

test "a batch size is in liters or US gallons, in any case, with or without a space" {
  expect is_liters(each("20L", "20l", "20 L", "20.0 l", "2e1L"), "20")
  expect is_liters(each("5.5gal", "5.5 Gal", "5.5GAL"), "20.819764812")
  expect is_liters(".5gal", "1.892705892")
}

test "a batch size needs a number above zero, and its unit" {
  expect BatchSize.read(each("0L", "-0L", "0.0 gal", "-5L")) is none
  expect BatchSize.read(each("", "20", "20 ", "20mL", "20 liters", "20LL", "20Lgal", "20gall"))
    is none
  expect BatchSize.read(each("L", " gal", "1,5L", "infL", "1e999999999L", "20  L", " 20L")) is none
}

test "an efficiency is from 10 to 100, with or without its sign" {
  percent = each("10", "62.5", "100", "100.000")
  expect Efficiency.read("{percent}{each("", "%")}")?.percent == Number.read(percent)
  expect Efficiency.read(each("0.65", "0.65%", "9.9999999999999999999", "100.001", "0", "-65"))
    is none
  expect Efficiency.read(each("", "%", "65%%", "%65", "65 %", "65L", "6,5", "NaN")) is none
}
