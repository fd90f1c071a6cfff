// Converts the quantities that BeerXML stores, and shows them in the brewer's units.
import big { Integer }
import ./number { Bound, Number }

pub type System = metric | us

type Places = Int where 1 <= it <= 6
type Divisor = Int where it > 0

// A stored value x is (x * times / per + plus) of the unit. The ratios are exact, from the legal
// definitions of the pound (0.45359237 kg) and the US gallon (3.785411784 L).
pub table Unit | suffix: Str | places: Places | times: Int      | per: Divisor  | plus: Int {
  kilogram     | " kg"       | 3              | 1               | 1             | 0
  gram         | " g"        | 1              | 1000            | 1             | 0
  pound        | " lb"       | 2              | 100_000_000     | 45_359_237    | 0
  ounce        | " oz"       | 2              | 1_600_000_000   | 45_359_237    | 0
  liter        | " L"        | 2              | 1               | 1             | 0
  milliliter   | " mL"       | 1              | 1000            | 1             | 0
  gallon       | " gal"      | 2              | 1_000_000_000   | 3_785_411_784 | 0
  quart        | " qt"       | 2              | 4_000_000_000   | 3_785_411_784 | 0
  fluid_ounce  | " fl oz"    | 2              | 128_000_000_000 | 3_785_411_784 | 0
  celsius      | " °C"       | 1              | 1               | 1             | 0
  fahrenheit   | " °F"       | 1              | 9               | 5             | 32
  minute       | " min"      | 1              | 1               | 1             | 0
  day          | " d"        | 2              | 1               | 1440          | 0
  percent      | "%"         | 1              | 1               | 1             | 0
  lovibond     | " °L"       | 1              | 1               | 1             | 0
  srm          | " SRM"      | 1              | 1               | 1             | 0
  plain        | ""          | 3              | 1               | 1             | 0
  fine         | ""          | 6              | 1               | 1             | 0
}

// What a field measures, which gives its units and the range of its stored value.
pub table Measure | metric: Unit | us: Unit     | least: Bound | most: Bound? {
  large_weight    | :kilogram    | :pound       | 0            | none
  small_weight    | :gram        | :ounce       | 0            | none
  large_volume    | :liter       | :gallon      | 0            | none
  mash_volume     | :liter       | :quart       | 0            | none
  small_volume    | :milliliter  | :fluid_ounce | 0            | none
  temperature     | :celsius     | :fahrenheit  | -273.15      | none
  short_time      | :minute      | :minute      | 0            | none
  long_time       | :day         | :day         | 0            | none
  share           | :percent     | :percent     | 0            | 100
  yield           | :percent     | :percent     | 0            | none  // Pure sugars can exceed 100%.
  grain_color     | :lovibond    | :lovibond    | 0            | none
  extract_color   | :srm         | :srm         | 0            | none
  gravity         | :plain       | :plain       | 0            | none
  factor          | :plain       | :plain       | 0            | none
}

pub fn Measure.show(self, stored: Number, system: System) -> Text {
  claim is_faithful(result, stored, @stored_in(), system)

  unit = @unit_for(stored, system)
  steps = unit.convert(stored)

  // A pinch of something mustn't read as none of it.
  is_pinch = steps.is_zero() and not stored.numerator.is_zero() and self != :temperature
  text = if is_pinch { "<{unit.format(Integer.from_int(1))}" } else { unit.format(steps) }
  prove unit.gives(text, stored)
  text
}

// The brewer multiplies by a factor, so a small one needs more places.
fn Measure.unit_for(self, stored: Number, system: System) -> Unit {
  if self == :factor and stored.compare(0.1) < 0 { return :fine }
  match system {
    :metric => @metric
    :us => @us
  }
}

// Returns the quantity as a count of the unit's last digit, so 1.25 lb is 125.
fn Unit.convert(self, stored: Number) -> Integer {
  claim @is_nearest(result.value(), stored)

  divisor = stored.denominator.mul_int(@per)
  exact = stored.numerator.mul_int(@times).add(divisor.mul_int(@plus))
  exact.mul_int(@steps_per_unit()).div_rounded(divisor, :half_up)
    else panic("a denominator is positive")
}

// The count of steps is within half a step of the exact quantity.
spec fn Unit.is_nearest(self, steps: Int, stored: Number) -> Bool {
  opaque
  (top, bottom) = @exactly(stored.numerator.value(), stored.denominator.value())
  -bottom <= 2 * (steps * bottom - top * 10.power(@places)) <= bottom
}

// The stored value n / d in the unit that's printed, as a fraction. It's written from the units'
// definitions, and doesn't use the table's ratios, so that a slip in either is caught.
spec fn Unit.exactly(self, n: Int, d: Int) -> (Int, Int) {
  micrograms_per_pound = 453_592_370
  cubic_micrometers_per_gallon = 231 * 25_400 * 25_400 * 25_400
  micrograms = n * 1_000_000_000
  cubic_micrometers = n * 1_000_000_000_000_000
  match @suffix {
    " g" | " mL" => (1000 * n, d)
    " lb" => (micrograms, d * micrograms_per_pound)
    " oz" => (16 * micrograms, d * micrograms_per_pound)
    " gal" => (cubic_micrometers, d * cubic_micrometers_per_gallon)
    " qt" => (4 * cubic_micrometers, d * cubic_micrometers_per_gallon)
    " fl oz" => (128 * cubic_micrometers, d * cubic_micrometers_per_gallon)
    " °F" => (180 * n + 32 * 100 * d, 100 * d)
    " d" => (n, 24 * 60 * d)
    else => (n, d)  // `is_for` lists the others, which are the units that BeerXML stores.
  }
}

fn Unit.steps_per_unit(self) -> Int { 10.pow(@places) }

fn Unit.format(self, steps: Integer) -> Text {
  claim @spells(result, steps.value())

  numeral = with_point(steps, @places)
  text = "{numeral}{@suffix}"
  prove @spells_in_full(text, steps.value())
  if self is :minute | :day { text.without_trailing_zeros() } else { text }
}

fn with_point(steps: Integer, places: Places) -> Text {
  claim is_numeral(result, steps.value(), places)

  sign = if steps.negative { "-" } else { "" }
  digits = steps.magnitude.decimal().pad_start(places + 1, '0')
  point = digits.size - places
  proof int_reads_back(steps.magnitude.value(), places + 1)
  prove digits == zero_padded(steps.magnitude.value(), places + 1)
  prove every c in digits.bytes { '0' <= c <= '9' }
  prove parsed_int(sign.bytes + digits.bytes) == steps.value()
  numeral = "{sign}{digits[..point]}.{digits[point..]}"
  prove numeral.bytes.without(sign.size + point) == sign.bytes + digits.bytes
  numeral
}

// The text has so many places after its point, and without the point it reads as `steps`.
spec fn is_numeral(text: [u8], steps: Int, places: Int) -> Bool {
  opaque
  point = text.size - places - 1
  text.get(point) == '.' and parsed_int(text.without(point)) == steps
}

spec fn Unit.spells(self, text: Str, steps: Int) -> Bool {
  opaque
  any full: Text {
    @spells_in_full(full, steps) and (text == full or text == full.without_trailing_zeros())
  }
}

spec fn Unit.spells_in_full(self, text: [u8], steps: Int) -> Bool {
  opaque
  text.ends_with(@suffix) and is_numeral(text[..text.size - @suffix.size], steps, @places)
}

// What BeerXML stores a number in. A ratio is worked out, and has no unit.
pub type StoredIn =
  | kilograms
  | liters
  | celsius
  | minutes
  | percent
  | lovibond
  | srm
  | gravity
  | ratio

// The text gives the stored number in one of the system's units for it, rounded to its last digit.
// What rounds to zero may be given as less than one step.
pub spec fn is_faithful(text: Str, stored: Number, stored_in: StoredIn, system: System) -> Bool {
  opaque
  any unit: Unit {
    unit.is_for(stored_in, system)
      and unit.gives(text, stored)
      and (stored_in != :ratio or unit.is_fine_enough_for(stored))
  }
}

// The brewer multiplies by a ratio, so its last digit is worth at most a hundredth of it, or else
// at most a millionth.
spec fn Unit.is_fine_enough_for(self, ratio: Number) -> Bool {
  ratio.top() * 10.power(@places) >= 100 * ratio.bottom() or @places >= 6
}

spec fn Unit.gives(self, text: Str, stored: Number) -> Bool {
  opaque
  is_pinch = @is_nearest(0, stored) and text.strip_prefix("<") is some(step) and @spells(step, 1)
  is_pinch or any steps: Integer {
    @is_nearest(steps.value(), stored) and @spells(text, steps.value())
  }
}

spec fn Unit.is_for(self, stored_in: StoredIn, system: System) -> Bool {
  match (stored_in, system) {
    (:kilograms, :metric) => @suffix is " kg" | " g"
    (:kilograms, :us) => @suffix is " lb" | " oz"
    (:liters, :metric) => @suffix is " L" | " mL"
    (:liters, :us) => @suffix is " gal" | " qt" | " fl oz"
    (:celsius, :metric) => @suffix == " °C"
    (:celsius, :us) => @suffix == " °F"
    (:minutes, _) => @suffix is " min" | " d"
    (:percent, _) => @suffix == "%"
    (:lovibond, _) => @suffix == " °L"
    (:srm, _) => @suffix == " SRM"
    (:gravity | :ratio, _) => @suffix == ""
  }
}

pub spec fn Measure.stored_in(self) -> StoredIn {
  match self {
    :large_weight | :small_weight => :kilograms
    :large_volume | :mash_volume | :small_volume => :liters
    :temperature => :celsius
    :short_time | :long_time => :minutes
    :share | :yield => :percent
    :grain_color => :lovibond
    :extract_color => :srm
    :gravity => :gravity
    :factor => :ratio
  }
}
