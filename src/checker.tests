import ./samples { changed, listed, mash_with }
import ./target { BatchSize, Efficiency }

fn messages(body: Str, header: Str = samples.header, target: Target = Target {}) -> List<Text> {
  match judge(samples.recipe(body, header), Criteria { target }) {
    :accepted(_) => []
    :rejected(problems) => problems.map(problem => problem.message())
  }
}

fn hop_messages(tag: Str, value: Str?) -> List<Text> {
  messages(listed("HOP", [changed(samples.hop, tag, value)]))
}

test "a complete recipe is accepted" {
  ingredients = listed("HOP", [samples.hop]) + listed("FERMENTABLE", [samples.grain])
  expect messages(ingredients + listed("YEAST", [samples.yeast]) + mash_with([samples.step]))
    .is_empty()
}

test "an infusion has to say how much water it adds" {
  step = changed(samples.step, "TYPE", each("Infusion", " INFUSION "))
  expect messages(mash_with([changed(step, "INFUSE_AMOUNT", each(none, "", " "))]))
    == [`mash step 1 "Rest": INFUSE_AMOUNT is missing (required when TYPE is Infusion)`]
}

test "other steps needn't add water" {
  step = changed(samples.step, "TYPE", each("Temperature", "Decoction"))
  expect messages(mash_with([changed(step, "INFUSE_AMOUNT", none)])).is_empty()
}

test "every step needs its type, temperature and time" {
  tag = each("VERSION", "TYPE", "STEP_TEMP", "STEP_TIME")
  step = changed(samples.step, "TYPE", each("Infusion", "Temperature", "Decoction"))
  expect messages(mash_with([changed(step, tag, none)]))
    == ["mash step 1 \"Rest\": {tag} is missing (required of every mash step)"]
}

test "a hop needs its fields whatever its use" {
  tag = each("VERSION", "ALPHA", "AMOUNT", "USE", "TIME")
  hop = changed(samples.hop, "USE", each("Boil", "Dry Hop", "Mash", "First Wort", "Aroma"))
  expect messages(listed("HOP", [changed(hop, tag, none)]))
    == ["hop 1 \"Saaz\": {tag} is missing (required of every hop)"]
}

test "every missing field of every record is named" {
  expect hop_messages("NAME", none) == ["hop 1: NAME is missing (required of every hop)"]
  expect messages(listed("HOP", [""]) + mash_with([""])).size == 6 + 5
  expect messages(listed("FERMENTABLE", [""]) + listed("YEAST", [""]), "").size == 6 + 6 + 5
}

test "a mashed recipe needs its mash and its efficiency" {
  recipe_type = each("All Grain", "Partial Mash")
  expect messages("<MASH/>", changed(samples.header, "TYPE", recipe_type))
    == ["EFFICIENCY", "MASH"].map(tag => {
      "recipe 1 \"Ale\": {tag} is missing (required when TYPE is {recipe_type})"
    })
}

test "a mash whose fields are all blank is no mash, but its steps are still checked" {
  expect messages("<MASH><NAME/><MASH_STEPS/></MASH>").is_empty()
  expect messages("<MASH>{listed("MASH_STEP", [""])}</MASH>").size == 5
}

test "an unknown type can't be used to get past a requirement" {
  step = changed(changed(samples.step, "TYPE", "Infuse"), "INFUSE_AMOUNT", none)
  expect messages(mash_with([step])) == [
    `mash step 1 "Rest": TYPE is "Infuse", but has to be one of Infusion, Temperature, Decoction`,
  ]
}

test "a value that can't be read is rejected, even in an optional field" {
  expect hop_messages("BETA", "n/a")
    == [`hop 1 "Saaz": BETA is "n/a", but has to be a plain number, such as 1.5`]
  expect hop_messages("TIME", "<MIN>5</MIN>")
    == [`hop 1 "Saaz": TIME holds elements in place of a value`]
  expect messages(listed("HOP", ["{samples.hop},TIME=5"]))
    == [`hop 1 "Saaz": TIME is given more than once`]
  expect messages("<HOPS>Saaz</HOPS>")
    == [`recipe 1 "Ale": HOPS is "Saaz", but has to be made of elements`]
  expect hop_messages("DISPLAY_TIME", "n/a").is_empty()
}

test "a value has to be possible" {
  expect hop_messages("AMOUNT", "-0.001")
    == [`hop 1 "Saaz": AMOUNT is "-0.001", but has to be at least 0`]
  expect hop_messages("ALPHA", "100.001")
    == [`hop 1 "Saaz": ALPHA is "100.001", but has to be at most 100`]
  expect hop_messages("ALPHA", each("0", "-0", "100")).is_empty()
  expect messages(mash_with([changed(samples.step, "STEP_TEMP", "-273.15")])).is_empty()
  expect messages(mash_with([changed(samples.step, "STEP_TEMP", "-273.16")])).size == 1
}

test "no acid, oil or attenuation is over 100%, but a yield may be" {
  tag = each("BETA", "HSI", "HUMULENE", "CARYOPHYLLENE", "COHUMULONE", "MYRCENE")
  expect hop_messages(tag, "101") == ["hop 1 \"Saaz\": {tag} is \"101\", but has to be at most 100"]
  expect messages(listed("YEAST", ["{samples.yeast},ATTENUATION=101"]))
    == [`yeast 1 "Chico": ATTENUATION is "101", but has to be at most 100`]
  expect messages(listed("FERMENTABLE", [changed(samples.grain, "YIELD", "101")])).is_empty()
}

test "a hop outside HOPS is rejected" {
  expect messages(samples.record("HOP", samples.hop)) == ["<HOP> doesn't belong inside <RECIPE>"]
}

test "a hop's notes aren't checked" {
  expect hop_messages("NOTES", "Spicy.<br/>Keep cold.").is_empty()
}

test "a batch size of zero is listed with the recipe's other problems" {
  header = changed(samples.header, "BATCH_SIZE", each("0", "-0", "0.00", "0e5"))
  hops = listed("HOP", [changed(samples.hop, "TIME", none)])
  expect messages(hops, header, Target { batch: BatchSize.read("20L") }) == [
    `recipe 1 "Ale": BATCH_SIZE is zero, so the recipe can't be scaled from it`,
    `hop 1 "Saaz": TIME is missing (required of every hop)`,
  ]
}

test "a batch size that's missing or unreadable is reported only as that" {
  value = each(none, "", "n/a", "-1", "<L>0</L>", "0</BATCH_SIZE><BATCH_SIZE>0.0")
  header = changed(samples.header, "BATCH_SIZE", value)
  expect messages("", header).size == 1
  expect messages("", header, Target { batch: BatchSize.read("20L") }) == messages("", header)
}

fn scaled_messages(header: Str) -> List<Text> {
  target = Target { batch: BatchSize.read("20L"), efficiency: Efficiency.read("70") }
  messages(mash_with([samples.step]), header, target)
}

test "both zeros of a mashed recipe are named" {
  mashed = changed(samples.header, "TYPE", each("All Grain", "partial MASH"))
  expect scaled_messages("{changed(mashed, "BATCH_SIZE", "0")},EFFICIENCY=0")
    == ["BATCH_SIZE is zero", "EFFICIENCY is outside 10 to 100"].map(why => {
      "recipe 1 \"Ale\": {why}, so the recipe can't be scaled from it"
    })
}

test "an efficiency's exact digits decide whether it's in range" {
  mashed = changed(samples.header, "TYPE", each("All Grain", "Partial Mash"))
  for percent in ["10", "1e1", "100.000", "1E2"] {
    expect scaled_messages("{mashed},EFFICIENCY={percent}").is_empty()
  }

  for percent in ["-0", "1e-300", "9.99999999999999999999", "100.00000000000000000001", "1e300"] {
    expect scaled_messages("{mashed},EFFICIENCY={percent}")
      == [`recipe 1 "Ale": EFFICIENCY is outside 10 to 100, so the recipe can't be scaled from it`]
  }
}

test "an efficiency adds no problem if it's missing, unreadable or not a mashed recipe's" {
  header = each(
    changed(
      changed(samples.header, "TYPE", "All Grain"),
      "EFFICIENCY",
      each(none, "", "0%", "-1", "-0.001"),
    ),
    changed("{samples.header},EFFICIENCY={each(0, 720)}", "TYPE", each(none, "Extract", "Other")),
  )
  expect scaled_messages(header) == messages(mash_with([samples.step]), header)
}
