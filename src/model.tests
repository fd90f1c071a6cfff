// What the program should say of a made-up recipe, worked out from README.md and NOTES.md alone.
import ./drafts { Draft, DraftRecipe, Field, Row, fields_of }

// A missing field, and the line and the name of its record.
pub data Gap { line: Int, label: Text, tag: Text }

// The recipe is number `position` in its file, and begins on `line`.
pub fn gaps(recipe: DraftRecipe, position: Int, line: Int, rows: [Row]) -> List<Gap> {
  var found = gaps_in(recipe.header, position, line, rows)
  for at, part in recipe.parts {
    earlier = recipe.parts[..at].count(other => other.kind == part.kind)
    found += gaps_in(part, earlier + 1, line + 1 + at, rows)
  }

  found
}

fn gaps_in(record: Draft, position: Int, line: Int, rows: [Row]) -> List<Gap> {
  fields_of(record.kind)
    .filter(field => record.needs(field) or rows.any(row => asks_for(row, record, field.tag)))
    .filter(field => not record.has(field.tag))
    .map(field => Gap { line, label: label_of(record, position), tag: field.tag })
}

fn asks_for(row: Row, record: Draft, tag: Str) -> Bool {
  if row.kind != record.kind or row.tag != tag { return false }
  if row.of_type is some((type_tag, choice)) { record.says(type_tag, choice) } else { true }
}

pub fn label_of(record: Draft, position: Int) -> Text {
  var label = record.kind.lower_ascii().replace("_", " ")
  if record.kind != "MASH" { label += " {position}" }
  if record.has("NAME") { label += " \"{record.values["NAME"]}\"" }
  label
}

// The sheet's lines that aren't blank, with single spaces.
pub fn sheet(recipe: DraftRecipe, in_us_units: Bool) -> List<Text> {
  name = recipe.header.values["NAME"]
  var lines: List<Text> = [name, "=".repeat(name.size)]
  lines += facts(recipe.header, in_us_units)
  lines += listing("Fermentables", recipe.all("FERMENTABLE"), in_us_units)
  lines += listing("Hops", recipe.all("HOP"), in_us_units)
  lines += listing("Yeast", recipe.all("YEAST"), in_us_units)
  for mash in recipe.all("MASH") {
    lines.push("Mash")
    lines += facts(mash, in_us_units)
  }

  lines + listing("Mash steps", recipe.all("MASH_STEP"), in_us_units)
}

fn facts(record: Draft, in_us_units: Bool) -> List<Text> {
  fields_of(record.kind)
    .filter(field => field.heading != "" and record.has(field.tag))
    .map(field => "{field.heading} {cell(record, field, in_us_units)}")
}

fn listing(title: Str, records: [Draft], in_us_units: Bool) -> List<Text> {
  first = records.first() else return []
  columns = fields_of(first.kind)
    .filter(field => field.heading != "" and records.any(record => record.has(field.tag)))
  var lines: List<Text> = [title, columns.map(field => field.heading).join(" ")]
  for record in records {
    lines.push(columns.map(field => cell(record, field, in_us_units)).join(" "))
  }

  lines
}

fn cell(record: Draft, field: Field, in_us_units: Bool) -> Text {
  if not record.has(field.tag) { return "-" }
  value = record.values[field.tag]
  :number(metric, us) = field.holds else return value
  unit = match field.tag {
    "AMOUNT" if record.says("AMOUNT_IS_WEIGHT", "TRUE") => if in_us_units { "oz" } else { "g" }
    "TIME" if record.says("USE", "Dry Hop") => "d"
    "COLOR" if record.says("TYPE", "Extract") => "SRM"
    else => if in_us_units { us } else { metric }
  }

  quantity(value.replace(".", "").to_int() else panic("a draft's numbers have six places"), unit)
}

// A unit's size as a fraction of what BeerXML stores, and the places that it's printed to.
table size_and_places(unit: Str) -> (Int, Int, Int) {
  "kg" or ""  => (1, 1, 3)
  "g" or "mL" => (1, 1000, 1)
  "L"         => (1, 1, 2)
  "lb"        => (45_359_237, 100_000_000, 2)
  "oz"        => (28_349_523_125, 1_000_000_000_000, 2)
  "gal"       => (3_785_411_784, 1_000_000_000, 2)
  "qt"        => (946_352_946, 1_000_000_000, 2)
  "fl oz"     => (295_735_295_625, 10_000_000_000_000, 2)
  "°F"        => (5, 9, 1)
  "d"         => (1440, 1, 2)
  else        => (1, 1, 1)
}

// The stored value isn't negative.
fn quantity(millionths: Int, unit: Str) -> Text {
  (top, bottom, places) = size_and_places(unit)
  scale = 10.pow(places)
  halves = 2 * i128(millionths) * scale * bottom / (i128(top) * 1_000_000)
  steps = Int(halves + 1) / 2 + (if unit == "°F" { 32 * scale } else { 0 })
  is_pinch = steps == 0 and millionths != 0 and unit != "°C"
  digits = if is_pinch {
    "<0.{1.zero_pad(places)}"
  } else {
    "{steps / scale}.{(steps % scale).zero_pad(places)}"
  }

  match unit {
    "" | "%" => "{digits}{unit}"
    "min" | "d" => "{digits.without_trailing_zeros()} {unit}"
    else => "{digits} {unit}"
  }
}
