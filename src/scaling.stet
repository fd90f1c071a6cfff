// Scales a recipe's amounts to the brewer's own batch and efficiency. Nothing is rounded here.
import ./number { Number }
import ./records { Record }
import ./target { Target }

// What a recipe was written for, and what the brewer wants instead.
pub data Change { original: Number, wanted: Number }
  where original.is_positive(), wanted.is_positive()

// How one recipe is scaled.
pub data Scaling { batch: Change?, efficiency: Change? }

// Returns the fields of a recipe's header that it would be scaled from, but that are zero.
pub fn zero_fields(header: Record, target: Target) -> List<Text> {
  var tags = List<Text>()
  if target.batch is not none and is_zero(header, "BATCH_SIZE") { tags.push("BATCH_SIZE") }
  if target.efficiency is not none and is_mashed(header) and is_zero(header, "EFFICIENCY") {
    tags.push("EFFICIENCY")
  }

  tags
}

fn is_mashed(header: Record) -> Bool {
  header.declares("TYPE", "All Grain") or header.declares("TYPE", "Partial Mash")
}

fn is_zero(header: Record, tag: Str) -> Bool {
  number_in(header, tag) is some(stored) and stored.numerator.is_zero()
}

fn number_in(header: Record, tag: Str) -> Number? { Number.read(try header.text(tag)) }

// The header has to be that of a recipe with no problems.
pub fn Scaling.new(header: Record, target: Target) -> Scaling {
  batch = target.batch.map(size => change_of(header, "BATCH_SIZE", size.liters))
  if not is_mashed(header) { return Scaling { batch, efficiency: none } }
  efficiency = target.efficiency.map(own => change_of(header, "EFFICIENCY", own.percent))
  Scaling { batch, efficiency }
}

fn change_of(header: Record, tag: Str, wanted: Number) -> Change {
  original = number_in(header, tag) else panic("an accepted recipe has a readable {tag}")
  Change { original, wanted }
}

pub fn Change.ratio(self) -> Number { @wanted.over(@original) }

// Returns the number to print for a field that holds `stored`.
pub fn Scaling.apply(self, record: Record, tag: Str, take stored: Number) -> Number {
  if @batch is some(batch) and follows_batch(record, tag) { stored = stored.times(batch.ratio()) }
  efficiency = @efficiency else return stored
  if record.kind == :recipe and tag == "EFFICIENCY" { return efficiency.wanted }
  if follows_efficiency(record, tag) { stored.over(efficiency.ratio()) } else { stored }
}

fn follows_batch(record: Record, tag: Str) -> Bool {
  match record.kind {
    :recipe => tag is "BATCH_SIZE" | "BOIL_SIZE"
    :fermentable | :hop | :yeast => tag == "AMOUNT"
    :mash_step => tag == "INFUSE_AMOUNT"
    :style | :mash => false
  }
}

// A less efficient mash needs more grain, and more water to stay as thick.
fn follows_efficiency(record: Record, tag: Str) -> Bool {
  match record.kind {
    :fermentable => tag == "AMOUNT"
      and (record.declares("TYPE", "Grain") or record.declares("TYPE", "Adjunct"))
      and not record.declares("ADD_AFTER_BOIL", "TRUE")
    :mash_step => tag == "INFUSE_AMOUNT"
    :recipe | :style | :hop | :yeast | :mash => false
  }
}
