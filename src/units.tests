fn shown(measure: Measure, text: Str, system: System) -> Text {
  measure.show(Number.read(text) else panic("a test gives a number"), system)
}

fn both(measure: Measure, text: Str) -> Text {
  "{shown(measure, text, :metric)} = {shown(measure, text, :us)}"
}

test "each measure, in both systems" {
  expect both(:large_weight, "4.5359237") == "4.536 kg = 10.00 lb"
  expect both(:small_weight, "0.0283495") == "28.3 g = 1.00 oz"
  expect both(:large_volume, "18.93") == "18.93 L = 5.00 gal"
  expect both(:mash_volume, "10") == "10.00 L = 10.57 qt"
  expect both(:small_volume, "0.125") == "125.0 mL = 4.23 fl oz"
  expect both(:temperature, "100") == "100.0 °C = 212.0 °F"
  expect both(:temperature, "-40") == "-40.0 °C = -40.0 °F"
  expect both(:short_time, "60.000") == "60 min = 60 min"
  expect both(:long_time, "5040") == "3.5 d = 3.5 d"
  expect both(:share, "5.5") == "5.5% = 5.5%"
  expect both(:yield, "100.4") == "100.4% = 100.4%"
  expect both(:grain_color, "3") == "3.0 °L = 3.0 °L"
  expect both(:extract_color, "8") == "8.0 SRM = 8.0 SRM"
  expect both(:gravity, "1.05") == "1.050 = 1.050"
}

test "the stored digits decide the rounding, and a tie goes away from zero" {
  expect shown(:large_volume, "1.005", :metric) == "1.01 L"
  expect shown(:large_volume, "1.00499999999999999999999999", :metric) == "1.00 L"
  expect shown(:temperature, "-0.05", :metric) == "-0.1 °C"
  expect shown(:temperature, "-0.04", :metric) == "0.0 °C"
  expect shown(:large_weight, "45359237e30", :us) == "1{"0".repeat(38)}.00 lb"
}

test "only a factor gets more places when it's small" {
  expect both(:factor, "0.05") == "0.050000 = 0.050000"
  expect both(:gravity, "0.05") == "0.050 = 0.050"
}

test "only zero is shown as zero" {
  expect both(:small_weight, "0") == "0.0 g = 0.00 oz"
  expect both(:small_weight, "0.00001") == "<0.1 g = <0.01 oz"
  expect both(:short_time, "1.1E-16") == "<0.1 min = <0.1 min"
}

// Takes a printed value back to what BeerXML stores, without the table of units.
fn to_stored(value: F64, label: Str) -> F64 {
  match label {
    "kg" | "L" | "°C" | "min" | "%" | "°L" | "SRM" | "" => value
    "g" | "mL" => value / 1000.0
    "lb" => value * 0.45359237
    "oz" => value * 0.028349523125
    "gal" => value * 3.785411784
    "qt" => value * 0.946352946
    "fl oz" => value * 0.0295735295625
    "°F" => (value - 32.0) / 1.8
    "d" => value * 24.0 * 60.0
    else => panic("no unit is called {label}")
  }
}

test "what's printed converts back to the stored value" (unit: Unit, millionths: i32) {
  stored = Number.read("{millionths}e-6") else panic("that's a number")
  text = unit.format(unit.convert(stored))
  digits = text.bytes.skip(0, ascii_set("-.0123456789"))
  value = text[..digits].to_float() else panic("it begins with a number")
  label = text[digits..].trim()
  slack = 0.5 / 10.0.powi(unit.places) + 1e-9
  expect to_stored(value - slack, label) <= F64(millionths) / 1e6 <= to_stored(value + slack, label)
}
