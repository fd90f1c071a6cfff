// Scales a recipe's amounts to the brewer's own batch and efficiency. Nothing is rounded here.
import ./number { Number }
import ./records { Record }
import ./schema
import ./target { Target, efficiency_range, is_in_efficiency_range }

// What a recipe was written for, and what the brewer wants instead.
pub data Change { original: Number, wanted: Number }
  where original.is_positive(), wanted.is_positive()

// How one recipe is scaled.
pub data Scaling { batch: Change?, efficiency: Change? }

// Why a recipe can't be scaled from one of its numbers.
pub type Obstacle = zero_batch_size | efficiency_out_of_range

pub fn Obstacle.reason(self) -> Text {
  match self {
    :zero_batch_size => "BATCH_SIZE is zero"
    :efficiency_out_of_range => "EFFICIENCY is outside {efficiency_range}"
  }
}

// Returns what keeps the recipe with this header from being scaled to the target.
pub fn obstacles(header: Record, target: Target) -> List<Obstacle> {
  claim result.has(:zero_batch_size) == (target.batch is not none and has_zero_batch_size(header))
  claim result.has(:efficiency_out_of_range)
    == (is_adjusted(header, target) and has_possible_efficiency_out_of_range(header))

  var found = List<Obstacle>()
  if target.batch is not none
      and possible_number(header, "BATCH_SIZE") is some(liters)
      and liters.numerator.is_zero() {
    found.push(:zero_batch_size)
  }

  if target.efficiency is not none
      and is_mashed(header)
      and possible_number(header, "EFFICIENCY") is some(percent)
      and not is_in_efficiency_range(percent) {
    found.push(:efficiency_out_of_range)
  }

  found
}

fn is_mashed(header: Record) -> Bool {
  header.declares("TYPE", "All Grain") or header.declares("TYPE", "Partial Mash")
}

// Returns none if the number is missing, unreadable or negative, as each has its own complaint.
fn possible_number(header: Record, tag: Str) -> Number? {
  stored = try Number.read(try header.text(tag))
  if stored.compare(0) < 0 { none } else { stored }
}

// The header has to be that of a recipe with no problems.
pub fn Scaling.new(header: Record, target: Target) -> Scaling {
  claim result.is_for(header, target)

  batch = target.batch.map(size => change_of(header, "BATCH_SIZE", size.liters))
  if not is_mashed(header) { return Scaling { batch, efficiency: none } }
  efficiency = target.efficiency.map(own => change_of(header, "EFFICIENCY", own.percent))
  Scaling { batch, efficiency }
}

fn change_of(header: Record, tag: Str, wanted: Number) -> Change {
  original = possible_number(header, tag) else panic("an accepted recipe has a readable {tag}")
  Change { original, wanted }
}

pub fn Change.ratio(self) -> Number { @wanted.over(@original) }

// Returns the number to print for a field that holds `stored`.
pub fn Scaling.apply(self, record: Record, tag: Str, take stored: Number) -> Number {
  claim @gives(result, record, tag, old stored)

  if @batch is some(batch) and follows_batch(record, tag) { stored = stored.times(batch.ratio()) }
  efficiency = @efficiency else return stored
  if record.kind == :recipe and tag == "EFFICIENCY" { return efficiency.wanted }
  if follows_efficiency(record, tag) { stored.over(efficiency.ratio()) } else { stored }
}

fn follows_batch(record: Record, tag: Str) -> Bool {
  match record.kind {
    :recipe => tag is "BATCH_SIZE" | "BOIL_SIZE"
    :fermentable | :hop | :yeast => tag == "AMOUNT"
    :mash_step => tag == "INFUSE_AMOUNT"
    :style | :mash => false
  }
}

// A less efficient mash needs more grain, and more water to stay as thick.
fn follows_efficiency(record: Record, tag: Str) -> Bool {
  match record.kind {
    :fermentable => tag == "AMOUNT"
      and (record.declares("TYPE", "Grain") or record.declares("TYPE", "Adjunct"))
      and not record.declares("ADD_AFTER_BOIL", "TRUE")
    :mash_step => tag == "INFUSE_AMOUNT"
    :recipe | :style | :hop | :yeast | :mash => false
  }
}

// The rest of this file is for its claims. It doesn't use the tests above of what's scaled, so that
// a slip in one is caught.

pub spec fn is_adjusted(header: Record, target: Target) -> Bool {
  target.efficiency is not none
    and (header.declares("TYPE", "All Grain") or header.declares("TYPE", "Partial Mash"))
}

// What's missing or unreadable isn't zero.
spec fn has_zero_batch_size(header: Record) -> Bool {
  header.text("BATCH_SIZE") is some(text) and Number.read(text) is some(given) and given.top() == 0
}

// It's below 10 or above 100, but isn't negative, which would be impossible.
spec fn has_possible_efficiency_out_of_range(header: Record) -> Bool {
  header.text("EFFICIENCY") is some(text)
    and Number.read(text) is some(given)
    and (0 <= given.top() < 10 * given.bottom() or given.top() > 100 * given.bottom())
}

// There's a change for just the options that apply, from this recipe's number to the brewer's.
pub spec fn Scaling.is_for(self, header: Record, target: Target) -> Bool {
  opaque
  is_batch_right = match @batch {
    none => target.batch is none
    some(change) => change.is_from(header, "BATCH_SIZE") and target.batch?.liters == change.wanted
  }

  is_batch_right and match @efficiency {
    none => not is_adjusted(header, target)
    some(change) => is_adjusted(header, target)
      and change.is_from(header, "EFFICIENCY")
      and target.efficiency?.percent == change.wanted
  }
}

spec fn Change.is_from(self, header: Record, tag: Str) -> Bool {
  header.text(tag) is some(text) and Number.read(text) == @original
}

// An adjusted efficiency is the brewer's. Any other number is the stored one times its factors.
spec fn Scaling.gives(self, scaled: Number, record: Record, tag: Str, stored: Number) -> Bool {
  if record.kind == :recipe and tag == "EFFICIENCY" and @efficiency is some(change) {
    return scaled == change.wanted
  }

  (scale_top, scale_bottom) = @scale_factor(record, tag)
  (grain_top, grain_bottom) = @grain_factor(record, tag)
  scaled.top() == stored.top() * scale_top * grain_top
    and scaled.bottom() == stored.bottom() * scale_bottom * grain_bottom
}

// SIZE / BATCH_SIZE for every weight and volume, and 1 for anything else.
spec fn Scaling.scale_factor(self, record: Record, tag: Str) -> (Int, Int) {
  if schema.stored_in(record, tag) is some(:kilograms | :liters) and @batch is some(change) {
    quotient(change.wanted, change.original)
  } else {
    (1, 1)
  }
}

// EFFICIENCY / PERCENT for what goes into the mash, and 1 for anything else.
spec fn Scaling.grain_factor(self, record: Record, tag: Str) -> (Int, Int) {
  is_in_mash = match (record.kind, tag) {
    (:fermentable, _) if record.declares("ADD_AFTER_BOIL", "TRUE") => false
    (:fermentable, "AMOUNT") =>
      record.declares("TYPE", "Grain") or record.declares("TYPE", "Adjunct")
    (:mash_step, _) => schema.stored_in(record, tag) is some(:liters)
    else => false
  }

  if is_in_mash and @efficiency is some(change) {
    quotient(change.original, change.wanted)
  } else {
    (1, 1)
  }
}

spec fn quotient(a: Number, b: Number) -> (Int, Int) {
  (a.top() * b.bottom(), a.bottom() * b.top())
}

pub proof fn nothing_changes_without_options(record: Record, tag: Str, stored: Number) {
  claim Scaling { batch: none, efficiency: none }.apply(record, tag, stored) == stored
}

pub proof fn own_values_change_no_amount(
  scaling: Scaling,
  record: Record,
  tag: Str,
  stored: Number,
) {
  require if scaling.batch is some(change) { change.wanted.has_value_of(change.original) }
  require if scaling.efficiency is some(change) { change.wanted.has_value_of(change.original) }
  require tag != "EFFICIENCY"  // That isn't an amount, and is replaced rather than multiplied.
  claim scaling.apply(record, tag, stored).has_value_of(stored)
}

// However small the batch, no ingredient is scaled away. Nor does one come from nothing.
pub proof fn only_zero_becomes_zero(scaling: Scaling, record: Record, tag: Str, stored: Number) {
  require record.kind != :recipe
  claim (scaling.apply(record, tag, stored).top() > 0) == (stored.top() > 0)
}

// A recipe's scaling depends on its header and the target, and on nothing else.
pub proof fn only_one_is_right(one: Scaling, other: Scaling, header: Record, target: Target) {
  claim if one.is_for(header, target) and other.is_for(header, target) { identical(one, other) }
}
