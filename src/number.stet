// Numbers exactly as a file gives them, so that the only rounding is the one for display.
import big { Integer }
import decimal

// Stops a few bytes such as 1e999999999 from standing for a number that fills the memory.
const max_digits = big.max_decimal_digits

pub type Bound = Decimal(2)

pub data Number { numerator: Integer, denominator: Integer }
  where not denominator.negative and not denominator.is_zero()

// Reads a decimal such as 12, -0.5 or 1.0E-4. Returns none for anything else, or for a number that
// would have thousands of digits.
pub fn Number.read(text: Str) -> Number? {
  written = try decimal.split(text)
  scale = written.scale()
  if scale.abs() > max_digits { return none }
  magnitude = try big.Nat.parse_decimal(written.digits())
  digits = Integer.from_sign_and_magnitude(written.is_negative, magnitude)
  Number {
    numerator: digits.mul(power_of_ten(max(scale, 0))),
    denominator: power_of_ten(max(-scale, 0)),
  }
}

// Returns -1, 0 or 1, as this number is less than, equal to or greater than `other`.
pub fn Number.compare(self, other: Bound) -> Int {
  @numerator.mul_int(100).compare(@denominator.mul_int(other.units))
}

fn power_of_ten(exponent: Size) -> Integer { Integer.from_int(10).pow(exponent) }
