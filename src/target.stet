// What the brewer wants each recipe scaled to, as it's given on the command line.
import ./number { Number }
import ./units { Unit }

pub data Target { batch: BatchSize? = none, efficiency: Efficiency? = none }

pub data BatchSize { written: Text, liters: Number } where liters.is_positive()

pub BatchSize is Shown {
  fn text(self) -> Text { @written }
}

pub BatchSize is FromText {
  misfit = "must be a number above zero and then L or gal, such as 20L or 5.5gal"

  fn read(written: Str) -> BatchSize? {
    lower = written.lower_ascii()
    (label, unit) = if lower.ends_with("gal") { ("gal", Unit.gallon) } else { ("l", Unit.liter) }
    count = try Number.read((try lower.strip_suffix(label)).trim_suffix(" "))
    liters = count.times(Number.fraction(unit.per, unit.times))
    if liters.is_positive() { BatchSize { written, liters } } else { none }
  }
}

pub data Efficiency { written: Text, percent: Number } where percent.is_positive()

pub Efficiency is Shown {
  fn text(self) -> Text { @written }
}

pub Efficiency is FromText {
  misfit = "must be a percentage from 10 to 100, such as 65 or 72.5%"

  fn read(written: Str) -> Efficiency? {
    percent = try Number.read(written.trim_suffix("%"))
    if is_likely_efficiency(percent) { Efficiency { written, percent } } else { none }
  }
}

// This goes for a recipe's efficiency as well as the brewer's. The lower limit catches a fraction,
// such as 0.65.
pub fn is_likely_efficiency(percent: Number) -> Bool {
  percent.compare(10) >= 0 and percent.compare(100) <= 0
}
