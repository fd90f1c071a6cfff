// Sample records for the tests to vary, and the builders that turn them into XML. A record is
// written as a list of fields, such as "NAME=Saaz,TIME=60". sample_recipes.tests has whole recipes.
import ./records { Recipe }
import ./xml

// Turns "A=1,B=2" into "<A>1</A><B>2</B>".
pub fn fields(list: Str) -> Text {
  list.split(',')
    .filter(field => not field.is_empty())
    .map(field => {
      (tag, value) = field.cut('=')
      "<{tag}>{value else ""}</{tag}>"
    })
    .join("")
}

// Returns such a list with one field changed, added or, if there's no value, removed.
pub fn changed(list: Str, tag: Str, value: Str?) -> Text {
  others = list.split(',').filter(field => field.cut('=').0 != tag).join(",")
  if value is some(text) { "{others},{tag}={text}" } else { others }
}

// Makes several changes, written as in "ALPHA=5,FORM=Leaf,no TIME".
pub fn varied(list: Str, changes: Str) -> Text {
  var so_far = Text(list)
  for change in changes.split(',').filter(change => not change.is_empty()) {
    (tag, value) = change.trim_prefix("no ").cut('=')
    so_far = changed(so_far, tag, value)
  }

  so_far
}

pub const header = "NAME=Ale,VERSION=1,TYPE=Extract,BATCH_SIZE=20,BOIL_SIZE=25,BOIL_TIME=60"
pub const hop = "NAME=Saaz,VERSION=1,ALPHA=3.5,AMOUNT=0.05,USE=Boil,TIME=60"
pub const step = "NAME=Rest,VERSION=1,TYPE=Infusion,STEP_TEMP=67,STEP_TIME=60,INFUSE_AMOUNT=12"
pub const grain = "NAME=Pils,VERSION=1,TYPE=Grain,AMOUNT=4,YIELD=80,COLOR=2"
pub const yeast = "NAME=Chico,VERSION=1,TYPE=Ale,FORM=Dry,AMOUNT=0.0115"

// `inner` is XML that follows the fields.
pub fn record(tag: Str, list: Str, inner: Str = "") -> Text {
  "<{tag}>{fields(list)}{inner}</{tag}>"
}

// Returns a record for each list of fields, as in <HOPS><HOP>…</HOP><HOP>…</HOP></HOPS>.
pub fn listed(tag: Str, lists: [Text]) -> Text {
  "<{tag}S>{lists.map(list => record(tag, list)).join("")}</{tag}S>"
}

pub fn mash_with(steps: [Text]) -> Text {
  record("MASH", "NAME=Single,VERSION=1,GRAIN_TEMP=20", listed("MASH_STEP", steps))
}

pub fn recipe_xml(body: Str, header_fields: Str = header) -> Text {
  record("RECIPE", header_fields, body)
}

pub fn file_of(recipes: [Text]) -> Text { "<RECIPES>{recipes.join("")}</RECIPES>" }

pub fn recipe(body: Str, header_fields: Str = header) -> Recipe {
  records.read_document(xml.parse(recipe_xml(body, header_fields))).recipes[0]
}
