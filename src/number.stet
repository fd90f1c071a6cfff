// Numbers exactly as a file gives them, so that the only rounding is the one for display.
import big { Integer }
import decimal

// Stops a few bytes such as 1e999999999 from standing for a number that fills the memory.
const max_digits = big.max_decimal_digits

pub type Bound = Decimal(2)

pub data Number { numerator: Integer, denominator: Integer }
  where not denominator.negative and not denominator.is_zero()

// Reads a decimal such as 12, -0.5 or 1.0E-4. Returns none for anything else, or for a number that
// would have thousands of digits.
pub fn Number.read(text: Str) -> Number? {
  written = try decimal.split(text)
  scale = written.scale()
  if scale.abs() > max_digits { return none }
  magnitude = try big.Nat.parse_decimal(written.digits())
  digits = Integer.from_sign_and_magnitude(written.is_negative, magnitude)
  Number {
    numerator: digits.mul(power_of_ten(max(scale, 0))),
    denominator: power_of_ten(max(-scale, 0)),
  }
}

// Returns -1, 0 or 1, as this number is less than, equal to or greater than `other`.
pub fn Number.compare(self, other: Bound) -> Int {
  @numerator.mul_int(100).compare(@denominator.mul_int(other.units))
}

fn power_of_ten(exponent: Size) -> Integer { Integer.from_int(10).pow(exponent) }

fn fraction(text: Str) -> Text {
  number = Number.read(text) else return "unreadable"
  "{number.numerator}/{number.denominator}"
}

test "decimals are read exactly" {
  expect fraction("12") == "12/1"
  expect fraction("-0.50") == "-50/100"
  expect fraction("1.0E-4") == "10/100000"
  expect fraction("+.5e3") == "500/1"
  expect fraction("0.028349523125000000001") == "28349523125000000001/1000000000000000000000"
}

test "nothing else is a number" {
  text =
    each("", "-", ".", "e5", "1,5", "5 kg", "NaN", "inf", "0x10", "1e999999999", "1e-999999999")
  expect Number.read(text) is none
}
