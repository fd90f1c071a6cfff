// Converts the quantities that BeerXML stores, and shows them in the brewer's units.
import big { Integer }
import ./number { Bound, Number }

pub type System = metric | us

type Places = Int where 1 <= it <= 3
type Divisor = Int where it > 0

// A stored value x is (x * times / per + plus) of the unit. The ratios are exact, from the legal
// definitions of the pound (0.45359237 kg) and the US gallon (3.785411784 L).
pub table Unit | suffix: Str | places: Places | times: Int      | per: Divisor  | plus: Int {
  kilogram     | " kg"       | 3              | 1               | 1             | 0
  gram         | " g"        | 1              | 1000            | 1             | 0
  pound        | " lb"       | 2              | 100_000_000     | 45_359_237    | 0
  ounce        | " oz"       | 2              | 1_600_000_000   | 45_359_237    | 0
  liter        | " L"        | 2              | 1               | 1             | 0
  milliliter   | " mL"       | 1              | 1000            | 1             | 0
  gallon       | " gal"      | 2              | 1_000_000_000   | 3_785_411_784 | 0
  quart        | " qt"       | 2              | 4_000_000_000   | 3_785_411_784 | 0
  fluid_ounce  | " fl oz"    | 2              | 128_000_000_000 | 3_785_411_784 | 0
  celsius      | " °C"       | 1              | 1               | 1             | 0
  fahrenheit   | " °F"       | 1              | 9               | 5             | 32
  minute       | " min"      | 1              | 1               | 1             | 0
  day          | " d"        | 2              | 1               | 1440          | 0
  percent      | "%"         | 1              | 1               | 1             | 0
  lovibond     | " °L"       | 1              | 1               | 1             | 0
  srm          | " SRM"      | 1              | 1               | 1             | 0
  plain        | ""          | 3              | 1               | 1             | 0
}

// What a field measures, which gives its units and the range of its stored value.
pub table Measure | metric: Unit | us: Unit     | least: Bound | most: Bound? {
  large_weight    | :kilogram    | :pound       | 0            | none
  small_weight    | :gram        | :ounce       | 0            | none
  large_volume    | :liter       | :gallon      | 0            | none
  mash_volume     | :liter       | :quart       | 0            | none
  small_volume    | :milliliter  | :fluid_ounce | 0            | none
  temperature     | :celsius     | :fahrenheit  | -273.15      | none
  short_time      | :minute      | :minute      | 0            | none
  long_time       | :day         | :day         | 0            | none
  share           | :percent     | :percent     | 0            | 100
  yield           | :percent     | :percent     | 0            | none  // Pure sugars can exceed 100%.
  grain_color     | :lovibond    | :lovibond    | 0            | none
  extract_color   | :srm         | :srm         | 0            | none
  gravity         | :plain       | :plain       | 0            | none
}

pub fn Measure.show(self, stored: Number, system: System) -> Text {
  unit = match system {
    :metric => @metric
    :us => @us
  }

  steps = unit.convert(stored)

  // A pinch of something mustn't read as none of it.
  if steps.is_zero() and not stored.numerator.is_zero() and self != :temperature {
    return "<{unit.format(Integer.from_int(1))}"
  }

  unit.format(steps)
}

// Returns the quantity as a count of the unit's last digit, so 1.25 lb is 125.
fn Unit.convert(self, stored: Number) -> Integer {
  // The result is within half a step of the exact quantity, which is top / bottom.
  spec top = @exactly(stored.numerator.value(), stored.denominator.value()).0
  spec bottom = @exactly(stored.numerator.value(), stored.denominator.value()).1
  claim -bottom <= 2 * (result.value() * bottom - top * @steps_per_unit()) <= bottom

  divisor = stored.denominator.mul_int(@per)
  exact = stored.numerator.mul_int(@times).add(divisor.mul_int(@plus))
  exact.mul_int(@steps_per_unit()).div_rounded(divisor, :half_up)
    else panic("a denominator is positive")
}

// The stored value n / d in this unit, as a fraction. It's written from the units' definitions, and
// doesn't use the table's ratios, so that a slip in either is caught.
spec fn Unit.exactly(self, n: Int, d: Int) -> (Int, Int) {
  micrograms_per_pound = 453_592_370
  cubic_micrometers_per_gallon = 231 * 25_400 * 25_400 * 25_400
  micrograms = n * 1_000_000_000
  cubic_micrometers = n * 1_000_000_000_000_000
  match self {
    :kilogram | :liter | :celsius | :minute | :percent | :lovibond | :srm | :plain => (n, d)
    :gram | :milliliter => (1000 * n, d)
    :pound => (micrograms, d * micrograms_per_pound)
    :ounce => (16 * micrograms, d * micrograms_per_pound)
    :gallon => (cubic_micrometers, d * cubic_micrometers_per_gallon)
    :quart => (4 * cubic_micrometers, d * cubic_micrometers_per_gallon)
    :fluid_ounce => (128 * cubic_micrometers, d * cubic_micrometers_per_gallon)
    :fahrenheit => (180 * n + 32 * 100 * d, 100 * d)
    :day => (n, 24 * 60 * d)
  }
}

fn Unit.steps_per_unit(self) -> Int { [1, 10, 100, 1000][@places] }

fn Unit.format(self, steps: Integer) -> Text {
  sign = if steps.negative { "-" } else { "" }
  digits = steps.magnitude.decimal().pad_start(@places + 1, '0')
  point = digits.size - @places
  text = "{sign}{digits[..point]}.{digits[point..]}{@suffix}"
  if self is :minute | :day { text.without_trailing_zeros() } else { text }
}
