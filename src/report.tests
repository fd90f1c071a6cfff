// These tests go from a file's bytes to all that's said of it, and compare that with a model.
import random
import ./drafts
import ./model

fn single_spaced(text: Str) -> List<Text> {
  text.lines().filter(line => not line.is_blank()).map(line => line.words().list().join(" "))
}

test "every record and field is printed as it's stored, in my units" (seed: u64, system: System) {
  var rng = random.new(seed)
  recipe = drafts.complete_recipe(edit rng)
  found = on_file(drafts.file_of([recipe]), [], system)
  expect found.complaints == []
  expect found.sheets.map(text => single_spaced(text)) == [model.sheet(recipe, system == :us)]
}
