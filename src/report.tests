// These tests go from a file's bytes to all that's said of it, and compare that with a model.
import random { Rng }
import ./allowance { Allowance }
import ./drafts
import ./model
import ./samples { fields, recipe_xml }
import ./target { BatchSize, Efficiency, Target }
import ./user_table

fn single_spaced(text: Str) -> List<Text> {
  text.lines().filter(line => not line.is_blank()).map(line => line.words().list().join(" "))
}

fn allowances(tags: [Text]) -> List<Allowance> {
  tags.map(tag => Allowance.read(tag) else panic("{tag} can be allowed"))
}

// Expects just the model's sheets and complaints. `target` is the program's form of `wish`'s
// scaling.
fn expect_as_modeled(
  recipes: [drafts.DraftRecipe],
  system: System,
  rows: [drafts.Row] = [],
  target: Target = Target {},
  wish: model.Wish = model.Wish {},
) {
  expected = model.report(recipes, system == :us, rows, wish)
  further = user_table.parse(drafts.csv_of(rows))
  criteria = Criteria { further, target, allowed: allowances(wish.allowed) }
  found = on_file(drafts.file_of(recipes), system, criteria)
  told = found.complaints.map(each => "{each.line}: {each.message.cut_text(" (required").0}")
  expect told.sorted() == expected.complaints.sorted()
  expect found.sheets.map(text => single_spaced(text)) == expected.sheets
}

test "every record and field is printed as it's stored, in my units" (seed: u64, system: System) {
  var rng = random.new(seed)
  recipe = drafts.complete_recipe(edit rng)
  found = on_file(drafts.file_of([recipe]), system)
  expect found.complaints == []
  expect found.sheets.map(text => single_spaced(text)) == [model.sheet(recipe, system == :us)]
}

test "each recipe is either printed, or has just its missing fields named" (seed: u64) {
  var rng = random.new(seed)
  rows = List.filled_by(rng.below(5), _ => drafts.any_row(edit rng))
  var recipes = List.filled_by(1 + rng.below(4), _ => drafts.complete_recipe(edit rng))
  for edit recipe in recipes {
    recipe.header.lose_fields(edit rng)
    for edit part in recipe.parts { part.lose_fields(edit rng) }
  }

  expect_as_modeled(recipes, :metric, rows)
}

test "how the XML is spelled changes neither a sheet nor a complaint" (seed: u64) {
  var rng = random.new(seed)
  var recipe = drafts.complete_recipe(edit rng)
  recipe.header.values["NOTES"] = "Chill.\n\nWait."
  for edit part in recipe.parts { part.lose_fields(edit rng) }
  plain = drafts.file_of([recipe])

  (quote, other_quote) = [("'", `"`), (`"`, "'")][rng.below(2)]
  marks = ["[", "]", ">", "/", "=", " ", "é", other_quote]
  quoted = quote + List.filled_by(rng.below(5), _ => marks[rng.below(marks.size)]).join("") + quote
  name = ["a", "a:b", "_a-1.b", "é", "l·l"][rng.below(5)]
  var text = copy plain
  for (from, to) in [
    ("\n", ["\r", "\r\n"][rng.below(2)]),
    ("<RECIPES>", "<?xml version='1.0'?><!DOCTYPE RECIPES SYSTEM {quoted}><RECIPES>"),
    ("<AMOUNT>", "<AMOUNT {name} = {quoted}>"),
    ("</NAME>", "</NAME ><!--{quoted}--><?{name} {quoted}?><{name}/>"),
    ("No.", "&#78;<![CDATA[o]]>&#x2e;"),
  ] {
    if rng.below(2) == 0 { text = text.replace(from, to) }
  }

  expect on_file(text, :metric) == on_file(plain, :metric)
}

fn bad_values(holds: drafts.Holds) -> List<Text> {
  match holds {
    :text => ["<B>x</B>"]
    :choice(_) => ["Other", "0"]
    :number("°C", _) => ["n/a", "20 C", "-273.16"]
    :number(_, _) => ["n/a", "1,5", "-0.001"]
  }
}

test "a bad value in any field rejects its recipe, and is named" (seed: u64) {
  var rng = random.new(seed)
  recipe = drafts.complete_recipe(edit rng)
  at = rng.below(recipe.parts.size + 1)
  for field in drafts.fields_of((recipe.parts.get(at) else recipe.header).kind) {
    var spoiled = copy recipe
    edit record = if at < recipe.parts.size { spoiled.parts[at] } else { spoiled.header }
    record.values[field.tag] = rng.choice(bad_values(field.holds)) else panic("there's a bad value")
    found = on_file(drafts.file_of([spoiled]), :metric)
    expect found.sheets == [] and found.complaints.size == 2
    expect found.complaints[0].message.contains(": {field.tag} ")
  }
}

test "a detail that's left out changes nothing, whatever it holds" (seed: u64) {
  var rng = random.new(seed)
  var recipe = drafts.complete_recipe(edit rng)
  plain = on_file(drafts.file_of([recipe]), :metric)
  for edit part in recipe.parts {
    tag = ["NOTES", "SUBSTITUTES", "SUPPLIER", "BEST_FOR", "DISPLAY_AMOUNT"][rng.below(5)]
    part.values[tag] = ["n/a", "a<br/>b", "a</{tag}><{tag}>b"][rng.below(3)]
  }

  expect on_file(drafts.file_of([recipe]), :metric) == plain
}

test "no item is dropped because its tag is wrong, even if it lacks a field" (seed: u64) {
  var rng = random.new(seed)
  kind = ["FERMENTABLE", "HOP", "YEAST", "MASH_STEP"][rng.below(4)]
  var item = drafts.complete_record(kind, edit rng)
  item.kind = ["{kind}X", "{kind}S_LIST", "beer:{kind}"][rng.below(3)]

  // With neither its tag nor its type, a step could be a fermentation's.
  lost = rng.choice(item.values.keys()) else panic("an item has fields")
  if kind != "MASH_STEP" or lost != "TYPE" { _ = item.values.swap_remove(lost) }

  text = item.xml("")
  places = [
    text,
    "<{kind}S>{text}</{kind}S>",
    "<LIST>{text}</LIST>",
    "<MISCS><A>{text}</A></MISCS>",
    "<HOPS><HOP>{fields(samples.hop)}{text}</HOP></HOPS>",
    "<MASH>{fields("NAME=Single,VERSION=1,GRAIN_TEMP=20")}<STEPS>{text}</STEPS></MASH>",
  ]
  for body in places {
    found = on_file(recipe_xml(body), :metric)
    expect found.sheets == [] and found.complaints.size == 2
    expect found.complaints[0].message.starts_with("<{item.kind.upper_ascii()}> ")
  }
}

test "other records, and a program's own additions, aren't taken for items" {
  (tag, list) = each(
    ("MISC", "NAME=Irish moss,VERSION=1,TYPE=Fining,USE=Boil,TIME=15,AMOUNT=0.01"),
    ("WATER", "NAME=Burton,VERSION=1,AMOUNT=20,CALCIUM=295"),
    ("SALT", "NAME=Gypsum,VERSION=1,TYPE=CaSO4,AMOUNT=0.004,AMOUNT_IS_WEIGHT=TRUE"),
    ("FERMENTATION_STEP", "NAME=Primary,VERSION=1,TYPE=Primary,STEP_TEMP=18,STEP_TIME=14"),
    ("AWARD", "NAME=Gold,TYPE=Ale"),
  )
  expect on_file(recipe_xml(samples.listed(tag, [list])), :metric).complaints == []
}

// How many bytes are printed about a file.
fn printed_size(file: Str) -> Int {
  found = on_file(file, :metric)
  found.sheets.sum(text => text.size) + found.complaints.sum(each => each.message.size)
}

test "one long name isn't paid for again by every hop" {
  long = "X".repeat(10_000)
  hops = [samples.changed(samples.hop, "NAME", long)] + List.filled(100, Text(samples.hop))
  file = recipe_xml(samples.listed("HOP", hops))
  expect printed_size(file) < file.size
}

test "one long tag isn't repeated in every complaint" {
  long = "X".repeat(10_000)
  file = recipe_xml("<{long}>{"<HOP/>".repeat(100)}</{long}>")
  expect printed_size(file) < file.size
}

test "a long value or tag costs a few times its size, however many records there are" (seed: u64) {
  var rng = random.new(seed)
  kind = ["FERMENTABLE", "HOP", "YEAST", "MASH_STEP"][rng.below(4)]
  header = drafts.complete_record("RECIPE", edit rng)
  mash = drafts.complete_record("MASH", edit rng)
  items = List.filled(30, drafts.complete_record(kind, edit rng))
  var recipe = drafts.DraftRecipe { header, parts: items + [mash] }
  file = drafts.file_of([recipe])
  long = "1".repeat(2000)
  limit = file.size + 3 * long.size

  tag = ["RECIPES", "RECIPE", "MASH", "{kind}S"][rng.below(4)]
  expect printed_size(file.replace("{tag}>", "{tag}{long}>")) < limit

  edit record = if rng.below(4) == 0 { recipe.header } else { recipe.parts[rng.below(31)] }
  field = rng.choice(drafts.fields_of(record.kind)) else panic("a record has fields")
  record.values[field.tag] = long
  expect printed_size(drafts.file_of([recipe])) < limit
}

// Returns the same options for the program and for the model.
fn any_target(edit rng: Rng) -> (Target, model.Wish) {
  var target = Target {}, wish = model.Wish {}
  if rng.below(4) > 0 {
    count = 1 + rng.below(10.pow(rng.below(4)))
    (unit, billionths) =
      [("L", 1_000_000_000), ("e-3 l", 1_000_000), ("gal", 3_785_411_784)][rng.below(3)]
    target.batch = BatchSize.read("{count}{unit}")
    wish.batch = count * billionths
  }

  if rng.below(4) > 0 {
    tenths = 100 + rng.below(901)
    target.efficiency = Efficiency.read("{tenths / 10}.{tenths % 10}")
    wish.efficiency = tenths * 100_000
  }

  (target, wish)
}

test "each recipe is scaled by its own exact factors, unless its numbers rule that out" (
  seed: u64,
  system: System,
) {
  var rng = random.new(seed)
  (target, wish) = any_target(edit rng)
  recipes = List.filled_by(1 + rng.below(3), _ => drafts.complete_recipe(edit rng))
  expect_as_modeled(recipes, system, [], target, wish)
}

test "scaling lets no rejected recipe through, and hides none of its problems" (seed: u64) {
  var rng = random.new(seed)
  (target, _) = any_target(edit rng)
  further = user_table.parse(drafts.csv_of([drafts.any_row(edit rng)]))
  var recipe = drafts.complete_recipe(edit rng)
  recipe.header.lose_fields(edit rng)
  for edit part in recipe.parts { part.lose_fields(edit rng) }

  plain = on_file(drafts.file_of([recipe]), :metric, Criteria { further })
  scaled = on_file(drafts.file_of([recipe]), :metric, Criteria { further, target })
  expect scaled.sheets.size <= plain.sheets.size
  problems = plain.complaints.filter(each => not each.message.contains(" is rejected: "))
  expect problems.all(each => scaled.complaints.has(each))
}

test "scaling to a recipe's own size and efficiency only adds lines" (seed: u64, system: System) {
  var rng = random.new(seed)
  var recipe = drafts.complete_recipe(edit rng)
  liters = "{1 + rng.below(1_000_000_000)}e-7"
  percent = "{10 + rng.below(90)}.{rng.below(1_000_000)}"
  recipe.header.values["BATCH_SIZE"] = liters
  recipe.header.values["EFFICIENCY"] = percent
  target = Target { batch: BatchSize.read("{liters}L"), efficiency: Efficiency.read(percent) }

  plain = single_spaced(on_file(drafts.file_of([recipe]), system).sheets[0])
  scaled = single_spaced(on_file(drafts.file_of([recipe]), system, Criteria { target }).sheets[0])
  added = ["Scaled from ", "Scale factor 1.000", "Adjusted from "]
  expect scaled.filter(line => not added.any(start => line.starts_with(start))) == plain
  expect scaled.size - plain.size == if recipe.header.is_mashed() { 3 } else { 2 }
}

// Most of the tags, and now and then one twice.
fn any_allowed(edit rng: Rng) -> List<Text> {
  drafts.required_quantities.flat_map(tag => List.filled(rng.below(3), tag))
}

test "an allowed gap is printed as a gap, and every other one is named once" (
  seed: u64,
  system: System,
) {
  var rng = random.new(seed)
  (target, scale) = any_target(edit rng)
  wish = model.Wish { ..scale, allowed: any_allowed(edit rng) }
  rows = List.filled_by(rng.below(3), _ => drafts.any_row(edit rng))
  var recipe = drafts.complete_recipe(edit rng)

  // Few hops and steps lose a field, or few recipes would be printed.
  recipe.header.lose_some_of(wish.allowed.filter(_ => rng.below(2) == 0), edit rng)
  for edit part in recipe.parts {
    if part.kind is not "HOP" | "MASH_STEP" or rng.below(20) == 0 {
      part.lose_some_of(wish.allowed, edit rng)
    }

    if rng.below(4) == 0 { part.lose_fields(edit rng) }
  }

  expect_as_modeled([recipe], system, rows, target, wish)
}

test "allowing gaps changes nothing for a recipe that has none" (seed: u64, system: System) {
  var rng = random.new(seed)
  (target, _) = any_target(edit rng)
  var recipe = drafts.complete_recipe(edit rng)
  if rng.below(2) == 0 and not recipe.parts.is_empty() {
    edit part = recipe.parts[rng.below(recipe.parts.size)]
    field = rng.choice(drafts.fields_of(part.kind)) else panic("a record has fields")
    part.values[field.tag] = rng.choice(bad_values(field.holds)) else panic("there's a bad value")
  }

  file = drafts.file_of([recipe])
  expect on_file(file, system, Criteria { target, allowed: allowances(any_allowed(edit rng)) })
    == on_file(file, system, Criteria { target })
}

// Puts the XML in any of the recipe's records, inside up to three other elements.
fn hide(edit recipe: drafts.DraftRecipe, xml: Str, edit rng: Rng) {
  var hidden = Text(xml)
  for _ in 0..rng.below(4) {
    tag = ["MISCELLANEOUS", "EQUIPMENTS", "EXTRAS", "beer:more"][rng.below(4)]
    hidden = "<{tag}>{hidden}</{tag}>"
  }

  // What follows VERSION, which every record has, is directly in the record.
  at = rng.below(recipe.parts.size + 1)
  edit record = if at < recipe.parts.size { recipe.parts[at] } else { recipe.header }
  record.values["VERSION"] += "</VERSION>{hidden}<VERSION>"
}

test "a sheet names just the kinds of record that are hidden in it, and is otherwise the same" (
  seed: u64,
) {
  var rng = random.new(seed)
  var recipe = drafts.complete_recipe(edit rng), names = List<Text>()
  other = drafts.complete_recipe(edit rng)
  var expected = on_file(drafts.file_of([recipe, other]), :metric)
  for (kind, name) in [
    ("EQUIPMENT", "equipment"),
    ("WATER", "water profiles"),
    ("MISC", "miscellaneous ingredients"),
  ] {
    for _ in 0..rng.below(3) {
      tag = if rng.below(4) == 0 { kind.lower_ascii() } else { Text(kind) }
      text = ["Moss", "0", "", " \t"][rng.below(4)]
      inner = [Text(text), "<NAME>{text}</NAME>", "<A/><B><C>{text}</C></B>"][rng.below(3)]
      hide(edit recipe, "<{tag}>{inner}</{tag}>", edit rng)
      if not text.is_blank() { names.push_unique(name) }
    }
  }

  if not names.is_empty() {
    expected.sheets[0] += "\nIn the file, but not checked or shown: {names.join(", ")}.\n"
  }

  expect on_file(drafts.file_of([recipe, other]), :metric) == expected
}

test "two items that differ in a choice, such as when to add them, never look alike" (seed: u64) {
  var rng = random.new(seed)
  header = drafts.complete_record("RECIPE", edit rng)
  mash = drafts.complete_record("MASH", edit rng)
  kind = ["FERMENTABLE", "HOP", "YEAST", "MASH_STEP"][rng.below(4)]
  var item = drafts.complete_record(kind, edit rng)
  if kind == "MASH_STEP" { item.values["INFUSE_AMOUNT"] = "12" }  // Then any TYPE is complete.
  for field in drafts.fields_of(kind) {
    :choice(choices) = field.holds else continue
    var sheets = Set<Text>()
    for choice in choices.split(',') {
      item.values[field.tag] = choice
      file = drafts.file_of([drafts.DraftRecipe { header, parts: [mash, item] }])
      sheets.extend(on_file(file, :metric).sheets)
    }

    expect sheets.size == choices.split(',').count()
  }
}
