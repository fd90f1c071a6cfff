// The recipes in the owner's examples.
import ./samples { listed, mash_with, recipe_xml }

pub fn bitter() -> Text {
  header = "NAME=Bitter,VERSION=1,TYPE=All Grain,BATCH_SIZE=20,BOIL_SIZE=25,BOIL_TIME=60,EFFICIENCY=75,OG=1.050"
  parts = [
    listed("FERMENTABLE", [
      "NAME=Pale,VERSION=1,TYPE=Grain,AMOUNT=4,YIELD=80,COLOR=3",
      "NAME=Flaked maize,VERSION=1,TYPE=Adjunct,AMOUNT=0.4,YIELD=80,COLOR=1",
      "NAME=Cane sugar,VERSION=1,TYPE=Sugar,AMOUNT=0.2,YIELD=100,COLOR=0",
      "NAME=Cherries,VERSION=1,TYPE=Adjunct,AMOUNT=1,YIELD=14,COLOR=3,ADD_AFTER_BOIL=true",
    ]),
    listed("HOP", [
      "NAME=Fuggle,VERSION=1,ALPHA=5,AMOUNT=0.0305,USE=Boil,TIME=60",
      "NAME=Goldings,VERSION=1,ALPHA=5,AMOUNT=0.02,USE=Dry Hop,TIME=4320",
    ]),
    listed("YEAST", [
      "NAME=Dry ale,VERSION=1,TYPE=Ale,FORM=Dry,AMOUNT=0.0115,AMOUNT_IS_WEIGHT=TRUE",
    ]),
    mash_with([
      "NAME=Rest,VERSION=1,TYPE=Infusion,STEP_TEMP=66,STEP_TIME=60,INFUSE_AMOUNT=12",
      "NAME=Mash out,VERSION=1,TYPE=Temperature,STEP_TEMP=76,STEP_TIME=10",
    ]),
  ]
  recipe_xml(parts.join(""), header)
}

pub fn mild() -> Text {
  header =
    "NAME=Mild,VERSION=1,TYPE=Partial Mash,BATCH_SIZE=3,BOIL_SIZE=4,BOIL_TIME=60,EFFICIENCY=70"
  parts = [
    listed("FERMENTABLE", [
      "NAME=Mild malt,VERSION=1,TYPE=Grain,AMOUNT=0.3004,YIELD=80,COLOR=3",
      "NAME=Light DME,VERSION=1,TYPE=Dry Extract,AMOUNT=0.15,YIELD=95,COLOR=3",
    ]),
    listed("HOP", ["NAME=Fuggle,VERSION=1,ALPHA=5,AMOUNT=0.00444,USE=Boil,TIME=60"]),
    listed("YEAST", ["NAME=London,VERSION=1,TYPE=Ale,FORM=Liquid,AMOUNT=0.03"]),
    mash_with(["NAME=Rest,VERSION=1,TYPE=Infusion,STEP_TEMP=66,STEP_TIME=60,INFUSE_AMOUNT=0.9"]),
  ]
  recipe_xml(parts.join(""), header)
}

pub fn kit() -> Text {
  header = "NAME=Kit,VERSION=1,TYPE=Extract,BATCH_SIZE=25,BOIL_SIZE=10,BOIL_TIME=30,EFFICIENCY=0"
  parts = [
    listed("FERMENTABLE", [
      "NAME=Syrup,VERSION=1,TYPE=Extract,AMOUNT=3,YIELD=80,COLOR=3",
      "NAME=Crystal,VERSION=1,TYPE=Grain,AMOUNT=0.25,YIELD=80,COLOR=60",
    ]),
    listed("HOP", ["NAME=Saaz,VERSION=1,ALPHA=5,AMOUNT=0.0001,USE=Boil,TIME=60"]),
  ]
  recipe_xml(parts.join(""), header)
}

pub fn quick() -> Text {
  header = "NAME=Quick,VERSION=1,TYPE=Extract,BATCH_SIZE=10,BOIL_SIZE=5,BOIL_TIME=15"
  grain = "NAME=Crystal,VERSION=1,TYPE=Grain,AMOUNT=0.1,YIELD=80,COLOR=60"
  recipe_xml(listed("FERMENTABLE", [grain]), header)
}

const fuggle = "NAME=Fuggle,VERSION=1,ALPHA=5,AMOUNT=0.03,USE=Boil,TIME=60"
const london_ale = "NAME=London ale,VERSION=1,TYPE=Ale,FORM=Liquid,AMOUNT=0.125"
pub const packet = "NAME=Bottling,VERSION=1,TYPE=Ale,FORM=Dry"
pub const pale = "NAME=Pale,VERSION=1,TYPE=Grain,AMOUNT=4,YIELD=80,COLOR=3"

// `details` has the name, and any other fields of the header.
pub fn all_grain(details: Str, grains: [Text], more_yeasts: [Text] = []) -> Text {
  parts = [
    listed("FERMENTABLE", grains),
    listed("HOP", [fuggle]),
    listed("YEAST", [Text(london_ale)] + more_yeasts),
    mash_with(["NAME=Rest,VERSION=1,TYPE=Infusion,STEP_TEMP=66,STEP_TIME=60,INFUSE_AMOUNT=12"]),
  ]
  recipe_xml(parts.join(""), "{details},VERSION=1,TYPE=All Grain,BATCH_SIZE=20,BOIL_TIME=60")
}

pub fn bottled_bitter() -> Text {
  all_grain("NAME=Bitter,BOIL_SIZE=25,EFFICIENCY=75", [pale], [packet])
}

pub fn extract(name: Str, yield_and_color: Str = "YIELD=95,COLOR=4", yeasts: [Text] = []) -> Text {
  parts = [
    listed("FERMENTABLE", ["NAME=Light DME,VERSION=1,TYPE=Dry Extract,AMOUNT=3,{yield_and_color}"]),
    listed("HOP", [fuggle]),
    listed("YEAST", yeasts),
  ]
  recipe_xml(
    parts.join(""),
    "NAME={name},VERSION=1,TYPE=Extract,BATCH_SIZE=20,BOIL_SIZE=25,BOIL_TIME=60",
  )
}

const mild_fuggle = "NAME=Fuggle,VERSION=1,ALPHA=4.5,USE=Boil,TIME=60"

// `details` has the name and the efficiency.
pub fn single_malt(details: Str) -> Text {
  parts = [
    listed("FERMENTABLE", ["NAME=Pale malt,VERSION=1,TYPE=Grain,AMOUNT=4,YIELD=80,COLOR=3"]),
    listed("HOP", ["{mild_fuggle},AMOUNT=0.03"]),
    mash_with(["NAME=Rest,VERSION=1,TYPE=Infusion,STEP_TEMP=66,STEP_TIME=60,INFUSE_AMOUNT=12"]),
  ]
  recipe_xml(
    parts.join(""),
    "{details},VERSION=1,TYPE=All Grain,BATCH_SIZE=20,BOIL_SIZE=25,BOIL_TIME=60",
  )
}

// `details` has the name and the efficiency, and `more` is XML that follows the hops.
pub fn dry_extract(details: Str, more: Str = "") -> Text {
  parts = [
    listed("FERMENTABLE", ["NAME=Light DME,VERSION=1,TYPE=Dry Extract,AMOUNT=3,YIELD=80,COLOR=3"]),
    listed("HOP", ["{mild_fuggle},AMOUNT=0.03"]),
    more,
  ]
  recipe_xml(
    parts.join(""),
    "{details},VERSION=1,TYPE=Extract,BATCH_SIZE=20,BOIL_SIZE=25,BOIL_TIME=60",
  )
}

// Each of `yeasts` has the name, and any other fields.
pub fn with_yeasts(name: Str, yeasts: [Str]) -> Text {
  liquid = "VERSION=1,TYPE=Ale,FORM=Liquid,AMOUNT=0.1,ATTENUATION=75"
  lists = yeasts.map(details => "{details},{liquid}")
  dry_extract("NAME={name},EFFICIENCY=75", listed("YEAST", lists))
}

pub fn brewery() -> Text {
  header = "NAME=Brewery,VERSION=1,TYPE=All Grain,BATCH_SIZE=1174,BOIL_SIZE=1300,BOIL_TIME=60,EFFICIENCY=75"
  parts = [
    listed("FERMENTABLE", ["NAME=Pale malt,VERSION=1,TYPE=Grain,AMOUNT=230,YIELD=80,COLOR=3"]),
    listed("HOP", ["{mild_fuggle},AMOUNT=1.8"]),
    mash_with(["NAME=Rest,VERSION=1,TYPE=Infusion,STEP_TEMP=66,STEP_TIME=60,INFUSE_AMOUNT=620"]),
  ]
  recipe_xml(parts.join(""), header)
}

pub fn full_boil(name: Str, liters: Str, malt: Str, hops: Str) -> Text {
  sizes = "BATCH_SIZE={liters},BOIL_SIZE={liters}"
  parts = [
    listed("FERMENTABLE", [
      "NAME=Light DME,VERSION=1,TYPE=Dry Extract,AMOUNT={malt},YIELD=80,COLOR=3",
    ]),
    listed("HOP", ["{mild_fuggle},AMOUNT={hops}"]),
  ]
  recipe_xml(
    parts.join(""),
    "NAME={name},VERSION=1,TYPE=Extract,{sizes},BOIL_TIME=60,EFFICIENCY=75",
  )
}
