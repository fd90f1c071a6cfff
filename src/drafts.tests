// Makes up recipes for the tests. It has its own account of BeerXML's fields, and uses nothing of
// the program, so that a slip there isn't repeated here.
import random { Rng }

// A number has its metric unit, and its US one.
pub type Holds = text | choice(Str) | number(Str, Str)

// A field with no heading isn't printed.
pub data Field { tag: Str, heading: Str, holds: Holds, is_required: Bool }

fn required(tag: Str, heading: Str, holds: Holds) -> Field {
  Field { tag, heading, holds, is_required: true }
}

fn optional(tag: Str, heading: Str, holds: Holds) -> Field {
  Field { tag, heading, holds, is_required: false }
}

// A record's fields, in the order that they're printed.
pub fn fields_of(kind: Str) -> List<Field> {
  name = required("NAME", "Name", :text)
  version = required("VERSION", "", :text)
  degrees = Holds.number("°C", "°F")
  minutes = Holds.number("min", "min")
  percent = Holds.number("%", "%")
  match kind {
    "RECIPE" => [
      required("NAME", "", :text),
      version,
      required("TYPE", "Type", :choice("Extract,Partial Mash,All Grain")),
      optional("BREWER", "Brewer", :text),
      required("BATCH_SIZE", "Batch size", :number("L", "gal")),
      required("BOIL_SIZE", "Boil size", :number("L", "gal")),
      required("BOIL_TIME", "Boil time", minutes),
      optional("EFFICIENCY", "Efficiency", percent),
      optional("OG", "Original gravity", :number("", "")),
      optional("FG", "Final gravity", :number("", "")),
    ]
    "FERMENTABLE" => [
      name,
      version,
      required("AMOUNT", "Amount", :number("kg", "lb")),
      required("TYPE", "Type", :choice("Grain,Sugar,Extract,Dry Extract,Adjunct")),
      required("YIELD", "Yield", percent),
      required("COLOR", "Color", :number("°L", "°L")),
      optional("ADD_AFTER_BOIL", "After boil", :choice("TRUE,FALSE")),
    ]
    "HOP" => [
      name,
      version,
      required("AMOUNT", "Amount", :number("g", "oz")),
      required("USE", "Use", :choice("Boil,Dry Hop,Mash,First Wort,Aroma")),
      required("TIME", "Time", minutes),
      required("ALPHA", "Alpha", percent),
      optional("BETA", "Beta", percent),
      optional("TYPE", "Type", :choice("Bittering,Aroma,Both")),
      optional("FORM", "Form", :choice("Pellet,Plug,Leaf")),
      optional("ORIGIN", "Origin", :text),
      optional("HSI", "", percent),
      optional("HUMULENE", "", percent),
      optional("CARYOPHYLLENE", "", percent),
      optional("COHUMULONE", "", percent),
      optional("MYRCENE", "", percent),
    ]
    "YEAST" => [
      name,
      version,
      required("AMOUNT", "Amount", :number("mL", "fl oz")),
      optional("AMOUNT_IS_WEIGHT", "", :choice("TRUE,FALSE")),
      required("TYPE", "Type", :choice("Ale,Lager,Wheat,Wine,Champagne")),
      required("FORM", "Form", :choice("Liquid,Dry,Slant,Culture")),
      optional("LABORATORY", "Lab", :text),
      optional("PRODUCT_ID", "Product", :text),
      optional("ATTENUATION", "Attenuation", percent),
      optional("MIN_TEMPERATURE", "Min", degrees),
      optional("MAX_TEMPERATURE", "Max", degrees),
      optional("ADD_TO_SECONDARY", "Secondary", :choice("TRUE,FALSE")),
    ]
    "MASH" => [
      required("NAME", "Profile", :text),
      version,
      required("GRAIN_TEMP", "Grain temperature", degrees),
      optional("SPARGE_TEMP", "Sparge temperature", degrees),
    ]
    "MASH_STEP" => [
      name,
      version,
      required("TYPE", "Type", :choice("Infusion,Temperature,Decoction")),
      required("STEP_TEMP", "Temperature", degrees),
      required("STEP_TIME", "Time", minutes),
      optional("INFUSE_AMOUNT", "Add water", :number("L", "qt")),
      optional("RAMP_TIME", "Ramp", minutes),
      optional("END_TEMP", "End", degrees),
    ]
    else => panic("no record is called {kind}")
  }
}

// `kind` is the record's tag.
pub data Draft { kind: Text, values: Map<Text, Text> }

// `parts` are in the order that they're written.
pub data DraftRecipe { header: Draft, parts: List<Draft> }

pub fn Draft.has(self, tag: Str) -> Bool {
  @values.get(tag) is some(value) and not value.is_blank()
}

pub fn Draft.says(self, tag: Str, value: Str) -> Bool { @values.get(tag) == value }

pub fn Draft.is_mashed(self) -> Bool { @says("TYPE", "All Grain") or @says("TYPE", "Partial Mash") }

pub fn Draft.needs(self, field: Field) -> Bool {
  match field.tag {
    "INFUSE_AMOUNT" => @says("TYPE", "Infusion")
    "EFFICIENCY" => @is_mashed()
    else => field.is_required
  }
}

pub fn DraftRecipe.all(self, kind: Str) -> List<Draft> { @parts.filter(part => part.kind == kind) }

pub fn complete_recipe(edit rng: Rng) -> DraftRecipe {
  var recipe = DraftRecipe { header: complete_record("RECIPE", edit rng), parts: [] }
  for kind in ["FERMENTABLE", "HOP", "YEAST"] { recipe.add_several(kind, edit rng) }
  if recipe.header.is_mashed() or rng.below(2) == 0 {
    recipe.parts.push(complete_record("MASH", edit rng))
    recipe.add_several("MASH_STEP", edit rng)
  }

  recipe
}

// Now and then a record is repeated exactly, which makes two additions and not one.
fn DraftRecipe.add_several(edit self, kind: Str, edit rng: Rng) {
  for _ in 0..rng.below(6) {
    record = complete_record(kind, edit rng)
    if rng.below(8) == 0 { @parts.push(record) }
    @parts.push(record)
  }
}

pub fn complete_record(kind: Str, edit rng: Rng) -> Draft {
  var draft = Draft { kind, values: Map() }
  for field in fields_of(kind) {
    if draft.needs(field) or rng.below(2) == 0 {
      draft.values[field.tag] = any_value(field.holds, edit rng)
    }
  }

  if draft.has("EFFICIENCY") and rng.below(4) > 0 {
    draft.values["EFFICIENCY"] = any_efficiency(edit rng)
  }

  draft
}

// Most can be adjusted from, or few mashed recipes would be. The rest are at a limit or beyond one.
fn any_efficiency(edit rng: Rng) -> Text {
  with_six_places(match rng.below(8) {
    0 => [10_000_000, 100_000_000][rng.below(2)] + rng.below(3) - 1
    1 => rng.below(1_000_000_000)
    else => 10_000_000 + rng.below(90_000_001)
  })
}

fn any_value(holds: Holds, edit rng: Rng) -> Text {
  match holds {
    :text => "No. {rng.below(1000)}"
    :choice(choices) => rng.choice(choices.split(',').list()) else panic("there's a choice")
    :number(unit, _) => {
      // The count of digits is drawn first, so that zeros and pinches are common.
      with_six_places(rng.below(10.pow(rng.below(if unit == "%" { 9 } else { 12 }))))
    }
  }
}

fn with_six_places(millionths: Int) -> Text {
  "{millionths / 1_000_000}.{(millionths % 1_000_000).zero_pad(6)}"
}

// Now and then removes some fields, or leaves them blank. One is always kept, since a MASH with
// none isn't a record at all. checker.tests has that case.
pub fn Draft.lose_fields(edit self, edit rng: Rng) {
  if rng.below(10) > 0 { return }
  var tags = @values.keys()
  rng.shuffle(edit tags)
  for tag in tags[1..] {
    match rng.below(8) {
      0 => _ = @values.swap_remove(tag)
      1 => @values[tag] = " "
      else => {}
    }
  }
}

// Removes about half of the fields that have these tags, or leaves them blank.
pub fn Draft.lose_some_of(edit self, tags: [Text], edit rng: Rng) {
  for tag in tags {
    match rng.below(4) {
      0 => _ = @values.swap_remove(tag)
      1 if @has(tag) => @values[tag] = " "
      else => {}
    }
  }
}

// The tags that --allow-missing takes.
pub const required_quantities: List<Text> = [
  "BATCH_SIZE", "BOIL_SIZE", "BOIL_TIME", "EFFICIENCY", "AMOUNT", "YIELD", "COLOR", "ALPHA", "TIME",
  "GRAIN_TEMP", "STEP_TEMP", "STEP_TIME", "INFUSE_AMOUNT",
]

// A row of the user's table. `of_type` is a field's tag, and one of its choices.
pub data Row { kind: Text, of_type: (Text, Text)?, tag: Text }

pub fn any_row(edit rng: Rng) -> Row {
  kind = ["RECIPE", "FERMENTABLE", "HOP", "YEAST", "MASH", "MASH_STEP"][rng.below(6)]
  fields = fields_of(kind)
  var row = Row { kind, of_type: none, tag: fields[rng.below(fields.size)].tag }
  for field in fields {
    if field.tag is "USE" | "TYPE" | "FORM" and rng.below(2) == 0 {
      row.of_type = (Text(field.tag), any_value(field.holds, edit rng))
    }
  }

  row
}

pub fn csv_of(rows: [Row]) -> Text {
  lines = rows.map(row => {
    type_name = if row.of_type is some((tag, choice)) { "{tag}={choice}" } else { "*" }
    "{row.kind},{type_name},{row.tag}\n"
  })

  "record,type,field\n{lines.join("")}"
}

// Each record begins on a line of its own.
pub fn file_of(recipes: [DraftRecipe]) -> Text {
  "<RECIPES>{recipes.map(recipe => recipe.xml()).join("")}</RECIPES>"
}

fn DraftRecipe.xml(self) -> Text {
  ingredients = ["FERMENTABLE", "HOP", "YEAST"].map(kind => @list_xml(kind))
  mash = @all("MASH").map(part => part.xml(@list_xml("MASH_STEP")))
  @header.xml((ingredients + mash).join(""))
}

fn DraftRecipe.list_xml(self, kind: Str) -> Text {
  "<{kind}S>{@all(kind).map(part => part.xml("")).join("")}</{kind}S>"
}

pub fn Draft.xml(self, inner: Str) -> Text {
  fields = @values.map((tag, value) => "<{tag}>{value}</{tag}>")
  "\n<{@kind}>{fields.join("")}{inner}</{@kind}>"
}
