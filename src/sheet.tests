import ./checker
import ./samples { changed, fields, listed, mash_with }

fn sheet(body: Str, system: System = :metric, header: Str = samples.header) -> Text {
  :accepted(accepted) =
    checker.judge(samples.recipe(body, header)) else panic("the test's recipe is complete")
  render(accepted, system)
}

// The last row of the last table, with single spaces.
fn last_row(body: Str, system: System) -> Text {
  (sheet(body, system).lines().last() else "").words().list().join(" ")
}

test "a sheet has only what the recipe gives" {
  expect sheet("") == """
    Ale
    ===
    Type        Extract
    Batch size  20.00 L
    Boil size   25.00 L
    Boil time   60 min

    """
}

test "a missing value is a dash, and a stored zero is a zero" {
  hops = listed("HOP", [samples.hop, changed(samples.hop, "BETA", "0")])
  expect sheet(hops).lines().last_items(3) == [
    "  Name  Amount  Use     Time  Alpha  Beta",
    "  Saaz  50.0 g  Boil  60 min   3.5%     -",
    "  Saaz  50.0 g  Boil  60 min   3.5%  0.0%",
  ]
}

test "yeast is a volume unless it says that it's a weight" {
  by_volume = changed(samples.yeast, "AMOUNT_IS_WEIGHT", each(none, "FALSE"))
  expect last_row(listed("YEAST", [by_volume]), :us) == "Chico 0.39 fl oz Ale Dry"
  by_weight = changed(samples.yeast, "AMOUNT_IS_WEIGHT", each("TRUE", "true"))
  expect last_row(listed("YEAST", [by_weight]), :us) == "Chico 0.41 oz Ale Dry"
}

test "dry hops are timed in days, and liquid extract's color is in SRM" {
  hop = changed(changed(samples.hop, "USE", "dry hop"), "TIME", "10080")
  expect last_row(listed("HOP", [hop]), :us) == "Saaz 1.76 oz Dry Hop 7 d 3.5%"
  extract = changed(samples.grain, "TYPE", "Extract")
  expect last_row(listed("FERMENTABLE", [extract]), :us) == "Pils 8.82 lb Extract 80.0% 2.0 SRM"
}

test "a mash step in each system" {
  step = mash_with(["{samples.step},RAMP_TIME=2.5,END_TEMP=65"])
  expect last_row(step, :metric) == "Rest Infusion 67.0 °C 60 min 12.00 L 2.5 min 65.0 °C"
  expect last_row(step, :us) == "Rest Infusion 152.6 °F 60 min 12.68 qt 2.5 min 149.0 °F"
}

test "every column is a field that's checked" {
  (kind, columns) = each(
    (Kind.recipe, summary),
    (Kind.mash, mash_summary),
    (Kind.fermentable, fermentable_columns),
    (Kind.hop, hop_columns),
    (Kind.yeast, yeast_columns),
    (Kind.mash_step, step_columns),
  )
  expect columns.all(
    ((tag, _)) => schema.format_of(kind, tag) is some(:text | :choice(_) | :quantity(_))
  )
}

test "notes are wrapped, and what's left out is named" {
  text = sheet("<NOTES>{"word ".repeat(16)}\r\n\r\nEnjoy.</NOTES><WATERS><A>1</A></WATERS><MISCS/>")
  expect text.lines().last_items(7).join("|")
    == "Notes| {" word".repeat(15)}|  word||  Enjoy.||In the file, but not checked or shown: water profiles."
}

test "a fermentation schedule is named even if it has no PRIMARY_AGE" {
  expect sheet(fields("PRIMARY_TEMP=18,SECONDARY_AGE=14,PRIMING_SUGAR_NAME=Honey")).lines().last()
    == "In the file, but not checked or shown: fermentation schedule, carbonation."
}

test "any one field of a part that's left out gets that part named" {
  (name, tags) = each(
    ("equipment", "EQUIPMENT"),
    ("water profiles", "WATERS"),
    ("miscellaneous ingredients", "MISCS"),
    ("fermentation schedule", "FERMENTATION_STAGES PRIMARY_AGE SECONDARY_AGE TERTIARY_AGE AGE"),
    ("fermentation schedule", "PRIMARY_TEMP SECONDARY_TEMP TERTIARY_TEMP AGE_TEMP"),
    ("carbonation", "CARBONATION CARBONATION_TEMP FORCED_CARBONATION"),
    ("carbonation", "PRIMING_SUGAR_NAME PRIMING_SUGAR_EQUIV KEG_PRIMING_FACTOR"),
  )
  for tag in tags.words() {
    expect sheet(fields("{tag}=1"))
      == "{sheet("")}\nIn the file, but not checked or shown: {name}.\n"
    expect sheet(fields("{tag}=")) == sheet("")
  }
}

test "a list, a fermentation schedule or carbonation counts only directly in the RECIPE" {
  tag = each("WATERS", "MISCS", "PRIMARY_AGE", "CARBONATION")
  expect sheet(samples.record("EXTRAS", "{tag}=1")) == sheet("")
}

test "a file's text can't control the terminal" {
  evil = "a&#27;[2J&#x202e;b"
  body = listed("HOP", [changed(samples.hop, "NAME", evil)]) + "<NOTES>{evil}</NOTES>"
  text = sheet(body, header: changed(samples.header, "NAME", evil))
  expect text.chars.all(c => c == '\n' or not c.is_unsafe_to_print())
}

test "a table with a very long cell isn't lined up, but loses nothing" {
  long = "x".repeat(201)
  hops = listed("HOP", [changed(samples.hop, "NAME", long), samples.hop])
  expect sheet(hops).lines().last_items(3) == [
    "  Name  Amount  Use  Time  Alpha",
    "  {long}  50.0 g  Boil  60 min  3.5%",
    "  Saaz  50.0 g  Boil  60 min  3.5%",
  ]
}
