// These tests go from a file's bytes to all that's said of it, and compare that with a model.
import random
import ./drafts
import ./model
import ./user_table

fn single_spaced(text: Str) -> List<Text> {
  text.lines().filter(line => not line.is_blank()).map(line => line.words().list().join(" "))
}

test "every record and field is printed as it's stored, in my units" (seed: u64, system: System) {
  var rng = random.new(seed)
  recipe = drafts.complete_recipe(edit rng)
  found = on_file(drafts.file_of([recipe]), [], system)
  expect found.complaints == []
  expect found.sheets.map(text => single_spaced(text)) == [model.sheet(recipe, system == :us)]
}

test "each recipe is either printed, or has just its missing fields named" (seed: u64) {
  var rng = random.new(seed)
  rows = List.filled_by(rng.below(5), _ => drafts.any_row(edit rng))
  var recipes = List.filled_by(1 + rng.below(4), _ => drafts.complete_recipe(edit rng))
  for edit recipe in recipes {
    recipe.header.lose_fields(edit rng)
    for edit part in recipe.parts { part.lose_fields(edit rng) }
  }

  var sheets = List<List<Text>>(), complaints = List<Text>(), line = 2
  for at, recipe in recipes {
    gaps = model.gaps(recipe, at + 1, line, rows)
    if gaps.is_empty() {
      sheets.push(model.sheet(recipe, false))
    } else {
      complaints += gaps.map(gap => "{gap.line}: {gap.label}: {gap.tag} is missing")
      total = gaps.size.with_noun("problem", "problems")
      complaints.push("{line}: {model.label_of(recipe.header, at + 1)} is rejected: {total}")
    }

    line += 1 + recipe.parts.size
  }

  found = on_file(drafts.file_of(recipes), user_table.parse(drafts.csv_of(rows)), :metric)
  told = found.complaints.map(each => "{each.line}: {each.message.cut_text(" (required").0}")
  expect told.sorted() == complaints.sorted()
  expect found.sheets.map(text => single_spaced(text)) == sheets
}

fn bad_values(holds: drafts.Holds) -> List<Text> {
  match holds {
    :text => ["<B>x</B>"]
    :choice(_) => ["Other", "0"]
    :number("°C", _) => ["n/a", "20 C", "-273.16"]
    :number(_, _) => ["n/a", "1,5", "-0.001"]
  }
}

test "a bad value in any field rejects its recipe, and is named" (seed: u64) {
  var rng = random.new(seed)
  recipe = drafts.complete_recipe(edit rng)
  at = rng.below(recipe.parts.size + 1)
  for field in drafts.fields_of((recipe.parts.get(at) else recipe.header).kind) {
    var spoiled = copy recipe
    edit record = if at < recipe.parts.size { spoiled.parts[at] } else { spoiled.header }
    record.values[field.tag] = rng.choice(bad_values(field.holds)) else panic("there's a bad value")
    found = on_file(drafts.file_of([spoiled]), [], :metric)
    expect found.sheets == [] and found.complaints.size == 2
    expect found.complaints[0].message.contains(": {field.tag} ")
  }
}
