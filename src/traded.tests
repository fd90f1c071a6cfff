// The recipes in the owner's examples.
import ./samples { fields }

fn record(tag: Str, list: Str, inner: [Text] = []) -> Text {
  "<{tag}>{fields("{list},VERSION=1")}{inner.join("")}</{tag}>"
}

fn list_of(tag: Str, lists: [Str]) -> Text {
  "<{tag}S>{lists.map(list => record(tag, list)).join("")}</{tag}S>"
}

fn mash(steps: [Str]) -> Text {
  record("MASH", "NAME=Single,GRAIN_TEMP=20", [list_of("MASH_STEP", steps)])
}

pub fn bitter() -> Text {
  header =
    "NAME=Bitter,TYPE=All Grain,BATCH_SIZE=20,BOIL_SIZE=25,BOIL_TIME=60,EFFICIENCY=75,OG=1.050"
  record("RECIPE", header, [
    list_of("FERMENTABLE", [
      "NAME=Pale,TYPE=Grain,AMOUNT=4,YIELD=80,COLOR=3",
      "NAME=Flaked maize,TYPE=Adjunct,AMOUNT=0.4,YIELD=80,COLOR=1",
      "NAME=Cane sugar,TYPE=Sugar,AMOUNT=0.2,YIELD=100,COLOR=0",
      "NAME=Cherries,TYPE=Adjunct,AMOUNT=1,YIELD=14,COLOR=3,ADD_AFTER_BOIL=true",
    ]),
    list_of("HOP", [
      "NAME=Fuggle,ALPHA=5,AMOUNT=0.0305,USE=Boil,TIME=60",
      "NAME=Goldings,ALPHA=5,AMOUNT=0.02,USE=Dry Hop,TIME=4320",
    ]),
    list_of("YEAST", ["NAME=Dry ale,TYPE=Ale,FORM=Dry,AMOUNT=0.0115,AMOUNT_IS_WEIGHT=TRUE"]),
    mash([
      "NAME=Rest,TYPE=Infusion,STEP_TEMP=66,STEP_TIME=60,INFUSE_AMOUNT=12",
      "NAME=Mash out,TYPE=Temperature,STEP_TEMP=76,STEP_TIME=10",
    ]),
  ])
}

pub fn mild() -> Text {
  header = "NAME=Mild,TYPE=Partial Mash,BATCH_SIZE=3,BOIL_SIZE=4,BOIL_TIME=60,EFFICIENCY=70"
  record("RECIPE", header, [
    list_of("FERMENTABLE", [
      "NAME=Mild malt,TYPE=Grain,AMOUNT=0.3004,YIELD=80,COLOR=3",
      "NAME=Light DME,TYPE=Dry Extract,AMOUNT=0.15,YIELD=95,COLOR=3",
    ]),
    list_of("HOP", ["NAME=Fuggle,ALPHA=5,AMOUNT=0.00444,USE=Boil,TIME=60"]),
    list_of("YEAST", ["NAME=London,TYPE=Ale,FORM=Liquid,AMOUNT=0.03"]),
    mash(["NAME=Rest,TYPE=Infusion,STEP_TEMP=66,STEP_TIME=60,INFUSE_AMOUNT=0.9"]),
  ])
}

pub fn kit() -> Text {
  header = "NAME=Kit,TYPE=Extract,BATCH_SIZE=25,BOIL_SIZE=10,BOIL_TIME=30,EFFICIENCY=0"
  record("RECIPE", header, [
    list_of("FERMENTABLE", [
      "NAME=Syrup,TYPE=Extract,AMOUNT=3,YIELD=80,COLOR=3",
      "NAME=Crystal,TYPE=Grain,AMOUNT=0.25,YIELD=80,COLOR=60",
    ]),
    list_of("HOP", ["NAME=Saaz,ALPHA=5,AMOUNT=0.0001,USE=Boil,TIME=60"]),
  ])
}

pub fn quick() -> Text {
  header = "NAME=Quick,TYPE=Extract,BATCH_SIZE=10,BOIL_SIZE=5,BOIL_TIME=15"
  grain = "NAME=Crystal,TYPE=Grain,AMOUNT=0.1,YIELD=80,COLOR=60"
  record("RECIPE", header, [list_of("FERMENTABLE", [grain])])
}

const fuggle = "NAME=Fuggle,ALPHA=5,AMOUNT=0.03,USE=Boil,TIME=60"
const london_ale = "NAME=London ale,TYPE=Ale,FORM=Liquid,AMOUNT=0.125"
pub const packet = "NAME=Bottling,TYPE=Ale,FORM=Dry"
pub const pale = "NAME=Pale,TYPE=Grain,AMOUNT=4,YIELD=80,COLOR=3"

// `details` has the name, and any other fields of the header.
pub fn all_grain(details: Str, grains: [Str], more_yeasts: [Str] = []) -> Text {
  record("RECIPE", "{details},TYPE=All Grain,BATCH_SIZE=20,BOIL_TIME=60", [
    list_of("FERMENTABLE", grains),
    list_of("HOP", [fuggle]),
    list_of("YEAST", [london_ale] + more_yeasts),
    mash(["NAME=Rest,TYPE=Infusion,STEP_TEMP=66,STEP_TIME=60,INFUSE_AMOUNT=12"]),
  ])
}

pub fn bottled_bitter() -> Text {
  all_grain("NAME=Bitter,BOIL_SIZE=25,EFFICIENCY=75", [pale], [packet])
}

pub fn extract(name: Str, yield_and_color: Str = "YIELD=95,COLOR=4", yeasts: [Str] = []) -> Text {
  record("RECIPE", "NAME={name},TYPE=Extract,BATCH_SIZE=20,BOIL_SIZE=25,BOIL_TIME=60", [
    list_of("FERMENTABLE", ["NAME=Light DME,TYPE=Dry Extract,AMOUNT=3,{yield_and_color}"]),
    list_of("HOP", [fuggle]),
    list_of("YEAST", yeasts),
  ])
}

const mild_fuggle = "NAME=Fuggle,ALPHA=4.5,USE=Boil,TIME=60"

// `details` has the name and the efficiency.
pub fn single_malt(details: Str) -> Text {
  record("RECIPE", "{details},TYPE=All Grain,BATCH_SIZE=20,BOIL_SIZE=25,BOIL_TIME=60", [
    list_of("FERMENTABLE", ["NAME=Pale malt,TYPE=Grain,AMOUNT=4,YIELD=80,COLOR=3"]),
    list_of("HOP", ["{mild_fuggle},AMOUNT=0.03"]),
    mash(["NAME=Rest,TYPE=Infusion,STEP_TEMP=66,STEP_TIME=60,INFUSE_AMOUNT=12"]),
  ])
}

// `details` has the name and the efficiency, and `more` is XML that follows the hops.
pub fn dry_extract(details: Str, more: Str = "") -> Text {
  record("RECIPE", "{details},TYPE=Extract,BATCH_SIZE=20,BOIL_SIZE=25,BOIL_TIME=60", [
    list_of("FERMENTABLE", ["NAME=Light DME,TYPE=Dry Extract,AMOUNT=3,YIELD=80,COLOR=3"]),
    list_of("HOP", ["{mild_fuggle},AMOUNT=0.03"]),
    more,
  ])
}

// Each of `yeasts` has the name, and any other fields.
pub fn with_yeasts(name: Str, yeasts: [Str]) -> Text {
  liquid = "TYPE=Ale,FORM=Liquid,AMOUNT=0.1,ATTENUATION=75"
  records = yeasts.map(details => record("YEAST", "{details},{liquid}"))
  dry_extract("NAME={name},EFFICIENCY=75", "<YEASTS>{records.join("")}</YEASTS>")
}

pub fn brewery() -> Text {
  header = "NAME=Brewery,TYPE=All Grain,BATCH_SIZE=1174,BOIL_SIZE=1300,BOIL_TIME=60,EFFICIENCY=75"
  record("RECIPE", header, [
    list_of("FERMENTABLE", ["NAME=Pale malt,TYPE=Grain,AMOUNT=230,YIELD=80,COLOR=3"]),
    list_of("HOP", ["{mild_fuggle},AMOUNT=1.8"]),
    mash(["NAME=Rest,TYPE=Infusion,STEP_TEMP=66,STEP_TIME=60,INFUSE_AMOUNT=620"]),
  ])
}

pub fn full_boil(name: Str, liters: Str, malt: Str, hops: Str) -> Text {
  sizes = "BATCH_SIZE={liters},BOIL_SIZE={liters}"
  record("RECIPE", "NAME={name},TYPE=Extract,{sizes},BOIL_TIME=60,EFFICIENCY=75", [
    list_of("FERMENTABLE", ["NAME=Light DME,TYPE=Dry Extract,AMOUNT={malt},YIELD=80,COLOR=3"]),
    list_of("HOP", ["{mild_fuggle},AMOUNT={hops}"]),
  ])
}

pub fn file_of(recipes: [Text]) -> Text { "<RECIPES>{recipes.join("")}</RECIPES>" }
