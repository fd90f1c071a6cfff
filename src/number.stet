// Numbers exactly as a file gives them, so that the only rounding is the one for display.
import big { Integer }
import decimal

// Stops a few bytes such as 1e999999999 from standing for a number that fills the memory.
const max_digits = big.max_decimal_digits

pub type Bound = Decimal(2)

pub data Number { numerator: Integer, denominator: Integer }
  where not denominator.negative and not denominator.is_zero()

// Reads a decimal such as 12, -0.5 or 1.0E-4. Returns none for anything else, or for a number that
// would have thousands of digits.
pub fn Number.read(text: Str) -> Number? {
  // It's never a default: the number is the written digits, times the written power of ten.
  claim if result is some(number) {
    decimal.split(text) is some(parts) and number.is_exactly(parts)
  }

  written = try decimal.split(text)
  scale = written.scale()
  if scale.abs() > max_digits { return none }
  magnitude = try big.Nat.parse_decimal(written.digits())
  digits = Integer.from_sign_and_magnitude(written.is_negative, magnitude)
  prove scale == written.exponent - written.fraction.size
  Number {
    numerator: digits.mul(power_of_ten(max(scale, 0))),
    denominator: power_of_ten(max(-scale, 0)),
  }
}

spec fn Number.is_exactly(self, written: decimal.Written) -> Bool {
  magnitude = value_of_digits(written.whole.bytes + written.fraction.bytes, 10)
  digits = if written.is_negative { -magnitude } else { magnitude }
  exponent = written.exponent - written.fraction.size
  if exponent >= 0 {
    @numerator.value() == digits * 10.power(exponent) * @denominator.value()
  } else {
    @numerator.value() * 10.power(-exponent) == digits * @denominator.value()
  }
}

// Returns -1, 0 or 1, as this number is less than, equal to or greater than `other`.
pub fn Number.compare(self, other: Bound) -> Int {
  @numerator.mul_int(100).compare(@denominator.mul_int(other.units))
}

pub spec fn Number.top(self) -> Int { @numerator.value() }
pub spec fn Number.bottom(self) -> Int { @denominator.value() }

// Fractions aren't reduced, so `==` can tell equal values apart.
pub spec fn Number.has_value_of(self, other: Number) -> Bool {
  @top() * other.bottom() == other.top() * @bottom()
}

pub fn Number.fraction(numerator: Int, denominator: Int) -> Number {
  require denominator > 0

  Number { numerator: Integer.from_int(numerator), denominator: Integer.from_int(denominator) }
}

pub fn Number.is_positive(self) -> Bool { not @numerator.negative and not @numerator.is_zero() }

pub fn Number.times(self, factor: Number) -> Number {
  claim result.top() == @top() * factor.top() and result.bottom() == @bottom() * factor.bottom()

  Number {
    numerator: @numerator.mul(factor.numerator),
    denominator: @denominator.mul(factor.denominator),
  }
}

pub fn Number.over(self, divisor: Number) -> Number {
  require divisor.is_positive()
  claim result.top() == @top() * divisor.bottom() and result.bottom() == @bottom() * divisor.top()

  Number {
    numerator: @numerator.mul(divisor.denominator),
    denominator: @denominator.mul(divisor.numerator),
  }
}

fn power_of_ten(exponent: Size) -> Integer {
  claim result.value() == 10.power(exponent)

  proof powers_agree(exponent)
  Integer.from_int(10).pow(exponent)
}

proof fn powers_agree(exponent: Size) {
  claim big.power(10, exponent) == 10.power(exponent)

  if exponent > 0 { powers_agree(exponent - 1) }
}
