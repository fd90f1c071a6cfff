// What the brewer wants each recipe scaled to, as it's given on the command line.
import ./number { Bound, Number }
import ./units { Unit }

// These limit the brewer's efficiency, and any that a recipe is adjusted from. The lower one
// catches a fraction, such as 0.65. The help, which is a comment in main.stet, repeats them.
const min_efficiency: Bound = 10
const max_efficiency: Bound = 100

// The same limits, in words for a message.
pub const efficiency_range: Text =
  [min_efficiency, max_efficiency].map(limit => limit.text().without_trailing_zeros()).join(" to ")

pub data Target { batch: BatchSize? = none, efficiency: Efficiency? = none }

pub data BatchSize { written: Text, liters: Number } where liters.is_positive()

pub BatchSize is Shown {
  fn text(self) -> Text { @written }
}

pub BatchSize is FromText {
  misfit = "must be a number above zero and then L or gal, such as 20L or 5.5gal"

  fn read(written: Str) -> BatchSize? {
    lower = written.lower_ascii()
    (label, unit) = if lower.ends_with("gal") { ("gal", Unit.gallon) } else { ("l", Unit.liter) }
    count = try Number.read((try lower.strip_suffix(label)).trim_suffix(" "))
    liters = count.times(Number.fraction(unit.per, unit.times))
    if liters.is_positive() { BatchSize { written, liters } } else { none }
  }
}

pub data Efficiency { written: Text, percent: Number } where percent.is_positive()

pub Efficiency is Shown {
  fn text(self) -> Text { @written }
}

pub Efficiency is FromText {
  misfit = "must be a percentage from {efficiency_range}, such as 65 or 72.5%"

  fn read(written: Str) -> Efficiency? {
    percent = try Number.read(written.trim_suffix("%"))
    if is_in_efficiency_range(percent) { Efficiency { written, percent } } else { none }
  }
}

pub fn is_in_efficiency_range(percent: Number) -> Bool {
  percent.compare(min_efficiency) >= 0 and percent.compare(max_efficiency) <= 0
}
