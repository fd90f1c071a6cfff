// Whole recipes for the tests that run the command. For a new test, vary `extract` or `all_grain`,
// and expect `extract_sheet` or `all_grain_sheet`.
import ./samples { listed, mash_with, recipe_xml, record, varied }

const light_dme = "NAME=Light DME,VERSION=1,TYPE=Dry Extract,AMOUNT=3,YIELD=80,COLOR=3"
const pale_malt = "NAME=Pale malt,VERSION=1,TYPE=Grain,AMOUNT=4,YIELD=80,COLOR=3"
const fuggle = "NAME=Fuggle,VERSION=1,ALPHA=4.5,AMOUNT=0.03,USE=Boil,TIME=60"
const infusion = "NAME=Rest,VERSION=1,TYPE=Infusion,STEP_TEMP=66,STEP_TIME=60,INFUSE_AMOUNT=12"
pub const london_ale = "NAME=London ale,VERSION=1,TYPE=Ale,FORM=Liquid,AMOUNT=0.125"
pub const moss = "NAME=Irish moss,VERSION=1,TYPE=Fining,USE=Boil,TIME=15,AMOUNT=0.01"

// A complete Extract recipe for 20 liters, with one malt, one hop and no EFFICIENCY. `header`,
// `malt` and `hop` are changes to those records, as `varied` takes them. `more` is further XML.
pub fn extract(header: Str, malt: Str = "", hop: Str = "", more: Str = "") -> Text {
  parts = [
    listed("FERMENTABLE", [varied(light_dme, malt)]),
    listed("HOP", [varied(fuggle, hop)]),
    more,
  ]
  recipe_xml(parts.join(""), varied(samples.header, header))
}

// Like `extract`, but All Grain, with one mash step and an EFFICIENCY of 75.
pub fn all_grain(
  header: Str,
  malt: Str = "",
  hop: Str = "",
  step: Str = "",
  more: Str = "",
) -> Text {
  parts = [
    listed("FERMENTABLE", [varied(pale_malt, malt)]),
    listed("HOP", [varied(fuggle, hop)]),
    mash_with([varied(infusion, step)]),
    more,
  ]
  recipe_xml(parts.join(""), varied(samples.header, "TYPE=All Grain,EFFICIENCY=75,{header}"))
}

pub const extract_summary: List<Text> = [
  "Type        Extract",
  "Batch size  20.00 L",
  "Boil size   25.00 L",
  "Boil time   60 min",
]

pub const all_grain_summary: List<Text> = [
  "Type        All Grain",
  "Batch size  20.00 L",
  "Boil size   25.00 L",
  "Boil time   60 min",
  "Efficiency  75.0%",
]

// The sheet for an `extract` recipe. A test passes just the parts that it expects to differ.
pub fn extract_sheet(
  name: Str,
  summary: [Text] = extract_summary,
  malt: Str = "3.000 kg",
  hop: Str = "30.0 g",
  yeast_table: [Text] = [],
) -> Text {
  """
    {name}
    {"=".repeat(name.size)}
    {summary.join("\n")}

    Fermentables
      Name         Amount  Type         Yield   Color
      Light DME  {malt}  Dry Extract  80.0%  3.0 °L

    {hops_and_yeast(hop, yeast_table)}

    """
}

// The same, for an `all_grain` recipe.
pub fn all_grain_sheet(
  name: Str,
  summary: [Text] = all_grain_summary,
  malt: Str = "4.000 kg",
  hop: Str = "30.0 g",
  water: Str = "12.00 L",
  yeast_table: [Text] = [],
) -> Text {
  """
    {name}
    {"=".repeat(name.size)}
    {summary.join("\n")}

    Fermentables
      Name         Amount  Type   Yield   Color
      Pale malt  {malt}  Grain  80.0%  3.0 °L

    {hops_and_yeast(hop, yeast_table)}

    Mash
      Profile            Single
      Grain temperature  20.0 °C

    Mash steps
      Name  Type      Temperature    Time  Add water
      Rest  Infusion      66.0 °C  60 min  {water.pad_start(9)}

    """
}

fn hops_and_yeast(hop: Str, yeast_table: [Text]) -> Text {
  hops = """
    Hops
      Name    Amount  Use     Time  Alpha
      Fuggle  {hop.pad_start(6)}  Boil  60 min   4.5%
    """
  if yeast_table.is_empty() { hops } else { "{hops}\n\nYeast\n  {yeast_table.join("\n  ")}" }
}

// The rest are fixed recipes, for what one malt and one hop can't show.

// This is README.md's example, which has every kind of record.
pub const pale_ale: [u8] = embed "../examples/pale-ale.xml"
pub const pale_ale_in_us_units: [u8] = embed "../test/pale-ale.us.txt"

// Only some of this one's fermentables are mashed, and only one of its steps adds water.
pub fn bitter() -> Text {
  header = "NAME=Bitter,VERSION=1,TYPE=All Grain,BATCH_SIZE=20,BOIL_SIZE=25,BOIL_TIME=60,EFFICIENCY=75,OG=1.050"
  parts = [
    listed("FERMENTABLE", [
      "NAME=Pale,VERSION=1,TYPE=Grain,AMOUNT=4,YIELD=80,COLOR=3",
      "NAME=Flaked maize,VERSION=1,TYPE=Adjunct,AMOUNT=0.4,YIELD=80,COLOR=1",
      "NAME=Cane sugar,VERSION=1,TYPE=Sugar,AMOUNT=0.2,YIELD=100,COLOR=0",
      "NAME=Cherries,VERSION=1,TYPE=Adjunct,AMOUNT=1,YIELD=14,COLOR=3,ADD_AFTER_BOIL=true",
    ]),
    listed("HOP", [
      "NAME=Fuggle,VERSION=1,ALPHA=5,AMOUNT=0.0305,USE=Boil,TIME=60",
      "NAME=Goldings,VERSION=1,ALPHA=5,AMOUNT=0.02,USE=Dry Hop,TIME=4320",
    ]),
    listed("YEAST", [
      "NAME=Dry ale,VERSION=1,TYPE=Ale,FORM=Dry,AMOUNT=0.0115,AMOUNT_IS_WEIGHT=TRUE",
    ]),
    mash_with([
      "NAME=Rest,VERSION=1,TYPE=Infusion,STEP_TEMP=66,STEP_TIME=60,INFUSE_AMOUNT=12",
      "NAME=Mash out,VERSION=1,TYPE=Temperature,STEP_TEMP=76,STEP_TIME=10",
    ]),
  ]
  recipe_xml(parts.join(""), header)
}

// A Partial Mash recipe that's so small that rounding before scaling would show.
pub fn mild() -> Text {
  header =
    "NAME=Mild,VERSION=1,TYPE=Partial Mash,BATCH_SIZE=3,BOIL_SIZE=4,BOIL_TIME=60,EFFICIENCY=70"
  parts = [
    listed("FERMENTABLE", [
      "NAME=Mild malt,VERSION=1,TYPE=Grain,AMOUNT=0.3004,YIELD=80,COLOR=3",
      "NAME=Light DME,VERSION=1,TYPE=Dry Extract,AMOUNT=0.15,YIELD=95,COLOR=3",
    ]),
    listed("HOP", ["NAME=Fuggle,VERSION=1,ALPHA=5,AMOUNT=0.00444,USE=Boil,TIME=60"]),
    listed("YEAST", ["NAME=London,VERSION=1,TYPE=Ale,FORM=Liquid,AMOUNT=0.03"]),
    mash_with(["NAME=Rest,VERSION=1,TYPE=Infusion,STEP_TEMP=66,STEP_TIME=60,INFUSE_AMOUNT=0.9"]),
  ]
  recipe_xml(parts.join(""), header)
}

// An Extract recipe with some grain, an EFFICIENCY of zero and just a pinch of hops.
pub fn kit() -> Text {
  header = "NAME=Kit,VERSION=1,TYPE=Extract,BATCH_SIZE=25,BOIL_SIZE=10,BOIL_TIME=30,EFFICIENCY=0"
  parts = [
    listed("FERMENTABLE", [
      "NAME=Syrup,VERSION=1,TYPE=Extract,AMOUNT=3,YIELD=80,COLOR=3",
      "NAME=Crystal,VERSION=1,TYPE=Grain,AMOUNT=0.25,YIELD=80,COLOR=60",
    ]),
    listed("HOP", ["NAME=Saaz,VERSION=1,ALPHA=5,AMOUNT=0.0001,USE=Boil,TIME=60"]),
  ]
  recipe_xml(parts.join(""), header)
}

// An Extract recipe with nothing but one grain, and no EFFICIENCY.
pub fn quick() -> Text {
  header = "NAME=Quick,VERSION=1,TYPE=Extract,BATCH_SIZE=10,BOIL_SIZE=5,BOIL_TIME=15"
  grain = "NAME=Crystal,VERSION=1,TYPE=Grain,AMOUNT=0.1,YIELD=80,COLOR=60"
  recipe_xml(listed("FERMENTABLE", [grain]), header)
}

// This lacks its BOIL_SIZE, its GRAIN_TEMP, both YIELDs and one COLOR.
pub fn mild_with_gaps() -> Text {
  header = "NAME=Mild,VERSION=1,TYPE=All Grain,BATCH_SIZE=20,BOIL_TIME=60,EFFICIENCY=75"
  parts = [
    listed("FERMENTABLE", [
      "NAME=Pale,VERSION=1,TYPE=Grain,AMOUNT=4,COLOR=3",
      "NAME=Crystal,VERSION=1,TYPE=Grain,AMOUNT=0.25,COLOR= ",
    ]),
    listed("HOP", [fuggle]),
    listed("YEAST", [london_ale]),
    record("MASH", "NAME=Single,VERSION=1", listed("MASH_STEP", [infusion])),
  ]
  recipe_xml(parts.join(""), header)
}
