// What the program should say of a made-up recipe, worked out from README.md and NOTES.md alone.
import big { Integer }
import ./drafts { Draft, DraftRecipe, Field, Row, fields_of }

// What the brewer asks for, in billionths of a liter and millionths of a percent, and the tags
// that may be missing.
pub data Wish { batch: Int? = none, efficiency: Int? = none, allowed: List<Text> = [] }

// Each sheet is as `sheet` gives it. A complaint begins with its line, and doesn't say why a
// missing field is required.
pub data Report { sheets: List<List<Text>> = [], complaints: List<Text> = [] }

// What should be said of `drafts.file_of(recipes)`, if the user's table has these rows.
pub fn report(recipes: [DraftRecipe], in_us_units: Bool, rows: [Row], wish: Wish) -> Report {
  var said = Report {}, line = 2
  for at, recipe in recipes {
    subject = "{line}: {label_of(recipe.header, at + 1)}"
    var problems = gaps(recipe, at + 1, line, rows, wish)
    problems += obstacles(recipe.header, wish)
      .map(why => "{subject}: {why}, so the recipe can't be scaled from it")
    if problems.is_empty() {
      said.sheets.push(sheet(recipe, in_us_units, wish))
    } else {
      total = problems.size.with_noun("problem", "problems")
      said.complaints += problems
      said.complaints.push("{subject} is rejected: {total}")
    }

    line += 1 + recipe.parts.size
  }

  said
}

// A complaint for each missing field. The recipe is number `position`, and begins on `line`.
fn gaps(recipe: DraftRecipe, position: Int, line: Int, rows: [Row], wish: Wish) -> List<Text> {
  var found = gaps_in(recipe.header, position, line, rows, wish)
  for at, part in recipe.parts {
    earlier = recipe.parts[..at].count(other => other.kind == part.kind)
    found += gaps_in(part, earlier + 1, line + 1 + at, rows, wish)
  }

  found
}

fn gaps_in(record: Draft, position: Int, line: Int, rows: [Row], wish: Wish) -> List<Text> {
  fields_of(record.kind)
    .filter(
      field => (record.needs(field) and not is_excused(record, field.tag, wish))
        or rows.any(row => asks_for(row, record, field.tag))
    )
    .filter(field => not record.has(field.tag))
    .map(field => "{line}: {label_of(record, position)}: {field.tag} is missing")
}

fn is_excused(record: Draft, tag: Str, wish: Wish) -> Bool {
  wish.allowed.has(tag)
    and record.kind is not "HOP" | "MASH_STEP"
    and not scaled_from(record, wish).has(tag)
}

fn asks_for(row: Row, record: Draft, tag: Str) -> Bool {
  if row.kind != record.kind or row.tag != tag { return false }
  if row.of_type is some((type_tag, choice)) { record.says(type_tag, choice) } else { true }
}

fn label_of(record: Draft, position: Int) -> Text {
  var label = record.kind.lower_ascii().replace("_", " ")
  if record.kind != "MASH" { label += " {position}" }
  if record.has("NAME") { label += " \"{record.values["NAME"]}\"" }
  label
}

// What's wrong with each number that a recipe would be scaled from, but can't be.
fn obstacles(header: Draft, wish: Wish) -> List<Text> {
  scaled_from(header, wish).filter(tag => header.has(tag)).filter_map(tag => {
    millionths = millionths_in(header, tag)
    match tag {
      "BATCH_SIZE" if millionths == 0 => Text("BATCH_SIZE is zero")
      "EFFICIENCY" if millionths is not 10_000_000..=100_000_000 =>
        Text("EFFICIENCY is outside 10 to 100")
      else => none
    }
  })
}

fn scaled_from(header: Draft, wish: Wish) -> List<Text> {
  var tags = List<Text>()
  if wish.batch is not none { tags.push("BATCH_SIZE") }
  if wish.efficiency is not none and header.is_mashed() { tags.push("EFFICIENCY") }
  tags
}

// A numerator and a denominator.
type Factor = (Int, Int)

data View { in_us_units: Bool, scale_factor: Factor? = none, grain_factor: Factor? = none }

// The sheet's lines that aren't blank, with single spaces.
pub fn sheet(recipe: DraftRecipe, in_us_units: Bool, wish: Wish = Wish {}) -> List<Text> {
  scale_factor = wish.batch.map(size => (size, 1000 * millionths_in(recipe.header, "BATCH_SIZE")))
  var view = View { in_us_units, scale_factor }
  if recipe.header.is_mashed() and wish.efficiency is some(percent) {
    view.grain_factor = (millionths_in(recipe.header, "EFFICIENCY"), percent)
  }

  name = recipe.header.values["NAME"]
  var lines: List<Text> = [name, "=".repeat(name.size)]
  lines += facts(recipe.header, view)
  lines += listing("Fermentables", recipe.all("FERMENTABLE"), view)
  lines += listing("Hops", recipe.all("HOP"), view)
  lines += listing("Yeast", recipe.all("YEAST"), view)
  for mash in recipe.all("MASH") {
    lines.push("Mash")
    lines += facts(mash, view)
  }

  lines + listing("Mash steps", recipe.all("MASH_STEP"), view)
}

fn facts(record: Draft, view: View) -> List<Text> {
  fields_of(record.kind)
    .filter(field => field.heading != "" and record.has(field.tag))
    .flat_map(field => fact_lines(record, field, view))
}

fn fact_lines(record: Draft, field: Field, view: View) -> List<Text> {
  line = "{field.heading} {cell(record, field, view)}"
  original = cell(record, field, View { in_us_units: view.in_us_units })
  if field.tag == "BATCH_SIZE" and view.scale_factor is some(factor) {
    unit = if 10 * factor.0 < factor.1 { "small factor" } else { "" }
    return [line, "Scaled from {original}", "Scale factor {quantity(1_000_000, unit, [factor])}"]
  }

  if field.tag == "EFFICIENCY" and view.grain_factor is some((_, percent)) {
    return ["Efficiency {quantity(percent, "%", [])}", "Adjusted from {original}"]
  }

  [line]
}

fn listing(title: Str, records: [Draft], view: View) -> List<Text> {
  first = records.first() else return []
  columns = fields_of(first.kind)
    .filter(field => field.heading != "" and records.any(record => record.has(field.tag)))
  var lines: List<Text> = [title, columns.map(field => field.heading).join(" ")]
  for record in records {
    lines.push(columns.map(field => cell(record, field, view)).join(" "))
  }

  lines
}

fn cell(record: Draft, field: Field, view: View) -> Text {
  if not record.has(field.tag) { return "-" }
  value = record.values[field.tag]
  :number(metric, us) = field.holds else return value
  unit = match field.tag {
    "AMOUNT" if record.says("AMOUNT_IS_WEIGHT", "TRUE") => if view.in_us_units { "oz" } else { "g" }
    "TIME" if record.says("USE", "Dry Hop") => "d"
    "COLOR" if record.says("TYPE", "Extract") => "SRM"
    else => if view.in_us_units { us } else { metric }
  }

  quantity(millionths_in(record, field.tag), unit, factors_of(record, field.tag, view))
}

pub fn millionths_in(record: Draft, tag: Str) -> Int {
  record.values[tag].replace(".", "").to_int() else panic("a draft's numbers have six places")
}

fn factors_of(record: Draft, tag: Str, view: View) -> List<Factor> {
  var factors = List<Factor>()
  is_amount = tag.ends_with("AMOUNT") or tag.ends_with("_SIZE")
  if is_amount and view.scale_factor is some(factor) { factors.push(factor) }
  is_grain = record.says("TYPE", "Grain") or record.says("TYPE", "Adjunct")
  is_in_mash =
    record.kind == "MASH_STEP" or (is_grain and not record.says("ADD_AFTER_BOIL", "TRUE"))
  if is_amount and is_in_mash and view.grain_factor is some(factor) { factors.push(factor) }
  factors
}

// A unit's size as a fraction of what BeerXML stores, and the places that it's printed to.
table size_and_places(unit: Str) -> (Int, Int, Int) {
  "kg" or ""     => (1, 1, 3)
  "small factor" => (1, 1, 6)
  "g" or "mL"    => (1, 1000, 1)
  "L"            => (1, 1, 2)
  "lb"           => (45_359_237, 100_000_000, 2)
  "oz"           => (28_349_523_125, 1_000_000_000_000, 2)
  "gal"          => (3_785_411_784, 1_000_000_000, 2)
  "qt"           => (946_352_946, 1_000_000_000, 2)
  "fl oz"        => (295_735_295_625, 10_000_000_000_000, 2)
  "°F"           => (5, 9, 1)
  "d"            => (1440, 1, 2)
  else           => (1, 1, 1)
}

// The stored value isn't negative.
fn quantity(millionths: Int, unit: Str, factors: [Factor]) -> Text {
  (top, bottom, places) = size_and_places(unit)
  scale = 10.pow(places)
  var above = Integer.from_int(2 * millionths * scale).mul_int(bottom)
  var below = Integer.from_int(top).mul_int(1_000_000)
  for (times, per) in factors {
    above = above.mul_int(times)
    below = below.mul_int(per)
  }

  division = above.div_rem_floor(below) else panic("nothing is scaled from zero")
  halves = division.quotient.to_i128() else panic("a draft's amounts aren't that large")
  steps = (halves + 1) / 2 + (if unit == "°F" { 32 * scale } else { 0 })
  is_pinch = steps == 0 and millionths != 0 and unit != "°C"
  digits = if is_pinch {
    "<0.{1.zero_pad(places)}"
  } else {
    "{steps / scale}.{Int(steps % scale).zero_pad(places)}"
  }

  match unit {
    "" | "small factor" => digits
    "%" => "{digits}%"
    "min" | "d" => "{digits.without_trailing_zeros()} {unit}"
    else => "{digits} {unit}"
  }
}
