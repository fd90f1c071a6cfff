// Runs the command on recipes with a missing field, a bad value or something out of place.
import server/scenarios { CommandResult, run_command }
import /src/main { rejection, with_tool }
import /src/sample_recipes { all_grain, all_grain_sheet, extract, london_ale, moss, pale_ale }
import /src/samples { changed, file_of, listed, mash_with, recipe_xml, record, varied }

// The pale ale, with each line blanked that has one of these texts.
fn pale_ale_without(texts: [Str]) -> Text {
  whole = pale_ale.utf8_lossy()
  whole.lines()
    .map(line => if texts.any(text => line.contains(text)) { "" } else { line })
    .join("\n")
}

test "an incomplete recipe is rejected, and nothing of it is printed" with scenarios {
  input = pale_ale.utf8_lossy()
    .replace("<INFUSE_AMOUNT>11.5</INFUSE_AMOUNT>", "")
    .replace("<TIME>5760</TIME>", "<TIME/>")
  with_tool(() => {
    expect run_command("-", input: input) == rejection([
      `-:46: hop 2 "East Kent Goldings": TIME is missing (required of every hop)`,
      `-:71: mash step 1 "Conversion": INFUSE_AMOUNT is missing (required when TYPE is Infusion)`,
      `-:3: recipe 1 "Towpath Pale Ale" is rejected: 2 problems`,
    ])
  })
}

test "each recipe in a file is judged by itself" with scenarios {
  good = recipe_xml(listed("HOP", [samples.hop]))
  bad = recipe_xml(mash_with([changed(samples.step, "STEP_TIME", none)]))
  with_tool(() => {
    sheet = run_command("-", input: good).stdout
    expect run_command("-", input: file_of([good, bad, good])) == CommandResult {
      ..rejection([
        `-:1: mash step 1 "Rest": STEP_TIME is missing (required of every mash step)`,
        `-:1: recipe 2 "Ale" is rejected: 1 problem`,
      ]),
      stdout: "{sheet}\n{sheet}",
    }
  })
}

test "an infusion's water may be zero but not blank, and a decoction needs none" with scenarios {
  input = file_of([
    all_grain("NAME=Blank", step: "TYPE=infusion,INFUSE_AMOUNT= "),
    all_grain("NAME=Decocted", step: "TYPE=Decoction,no INFUSE_AMOUNT"),
    all_grain("NAME=No water added", step: "INFUSE_AMOUNT=0"),
  ])
  rejected = rejection([
    `-:1: mash step 1 "Rest": INFUSE_AMOUNT is missing (required when TYPE is Infusion)`,
    `-:1: recipe 1 "Blank" is rejected: 1 problem`,
  ])
  (decocted_before_steps, _) = all_grain_sheet("Decocted").cut_text("\nMash steps")
  stdout = """
    {decocted_before_steps}
    Mash steps
      Name  Type       Temperature    Time
      Rest  Decoction      66.0 °C  60 min

    {all_grain_sheet("No water added", water: "0.00 L")}
    """
  with_tool(() => {
    expect run_command("-", input: input) == CommandResult { ..rejected, stdout }
  })
}

test "an ADD_TO_SECONDARY that isn't TRUE or FALSE rejects its recipe" with scenarios {
  yeast = varied(london_ale, "NAME=Brettanomyces,ADD_TO_SECONDARY=later")
  input = extract("NAME=Old ale", more: listed("YEAST", [yeast]))
  with_tool(() => {
    expect run_command("-", input: input) == rejection([
      `-:1: yeast 1 "Brettanomyces": ADD_TO_SECONDARY is "later", but has to be one of TRUE, FALSE`,
      `-:1: recipe 1 "Old ale" is rejected: 1 problem`,
    ])
  })
}

test "mash steps that have lost their own tags are rejected" with scenarios {
  with_tool(() => {
    expect run_command("-", input: pale_ale_without(["MASH_STEP>", "INFUSE_AMOUNT"])) == rejection([
      "-:72: <NAME> doesn't belong inside <MASH_STEPS>",
      "-:73: <VERSION> doesn't belong inside <MASH_STEPS>",
      "-:74: <TYPE> doesn't belong inside <MASH_STEPS>",
      "-:76: <STEP_TEMP> doesn't belong inside <MASH_STEPS>",
      "-:77: <STEP_TIME> doesn't belong inside <MASH_STEPS>",
      "-:80: <NAME> doesn't belong inside <MASH_STEPS>",
      "-:81: <VERSION> doesn't belong inside <MASH_STEPS>",
      "-:82: <TYPE> doesn't belong inside <MASH_STEPS>",
      "-:83: <STEP_TEMP> doesn't belong inside <MASH_STEPS>",
      "-:84: <STEP_TIME> doesn't belong inside <MASH_STEPS>",
      "-:85: <RAMP_TIME> doesn't belong inside <MASH_STEPS>",
      `-:3: recipe 1 "Towpath Pale Ale" is rejected: 11 problems`,
    ])
  })
}

test "ingredients that have lost their own tags are rejected" with scenarios {
  (tag, line) = each(("FERMENTABLE", 20), ("HOP", 38), ("YEAST", 57))
  with_tool(() => {
    run = run_command("-", input: pale_ale_without(["{tag}>"]))
    expect run.exit_code == 1 and run.stdout == ""
    expect run.stderr.starts_with("-:{line}: <NAME> doesn't belong inside <{tag}S>\n")
  })
}

test "mash steps are rejected if their tags and their list's are misspelled" with scenarios {
  input = pale_ale_without(["INFUSE_AMOUNT"]).replace("MASH_STEP", "MASHSTEP")
  with_tool(() => {
    expect run_command("-", input: input) == rejection([
      "-:71: <MASHSTEP> looks like a mash step, but isn't a <MASH_STEP>",
      "-:79: <MASHSTEP> looks like a mash step, but isn't a <MASH_STEP>",
      `-:3: recipe 1 "Towpath Pale Ale" is rejected: 2 problems`,
    ])
  })
}

test "an ADD_TO_SECONDARY that stands loose in YEASTS rejects its recipe" with scenarios {
  yeasts = "<YEASTS>{record("YEAST", london_ale)}<ADD_TO_SECONDARY>TRUE</ADD_TO_SECONDARY></YEASTS>"
  with_tool(() => {
    expect run_command("-", input: all_grain("NAME=Pilsner", more: yeasts)) == rejection([
      "-:1: <ADD_TO_SECONDARY> doesn't belong inside <YEASTS>",
      `-:1: recipe 1 "Pilsner" is rejected: 1 problem`,
    ])
  })
}

test "a MISC directly in HOPS rejects its recipe" with scenarios {
  input = extract("NAME=Kit").replace("<HOPS>", "<HOPS>{record("MISC", moss)}")
  with_tool(() => {
    expect run_command("-", input: input) == rejection([
      "-:1: <MISC> doesn't belong inside <HOPS>",
      `-:1: recipe 1 "Kit" is rejected: 1 problem`,
    ])
  })
}

test "a record outside any recipe is reported, and the recipe is still printed" with scenarios {
  (tag, stray) = each(
    ("HOP", record("HOP", samples.hop)),
    ("HOP", "<hop>Saaz</hop>"),
    ("MASH_STEP", "<MASH_STEP/>"),
    ("HOPS", listed("HOP", [samples.hop])),
    ("MASH", mash_with([samples.step])),
    ("BATCH_SIZE", "<BATCH_SIZE>20</BATCH_SIZE>"),
  )
  good = recipe_xml("")
  input = "<RECIPES>\n{each(stray + good, good + stray)}</RECIPES>"
  with_tool(() => {
    expect run_command("-", input: input) == CommandResult {
      ..rejection(["-:2: <{tag}> doesn't belong inside <RECIPES>"]),
      stdout: run_command("-", input: good).stdout,
    }
  })
}
