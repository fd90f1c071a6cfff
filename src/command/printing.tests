// Runs the command on valid recipes, and compares their sheets.
import server/scenarios { CommandResult, run_command }
import /src/main { with_tool }
import /src/sample_recipes {
  all_grain, extract, extract_sheet, london_ale, moss, pale_ale, pale_ale_in_us_units,
}
import /src/samples { file_of, listed, record, varied }

// Each of `yeasts` has the name, and any other fields.
fn with_yeasts(name: Str, yeasts: [Str]) -> Text {
  lists = yeasts.map(details => varied(london_ale, "AMOUNT=0.1,ATTENUATION=75,{details}"))
  extract("NAME={name}", more: listed("YEAST", lists))
}

test "a valid recipe is printed in the units asked for" with scenarios {
  with_tool(() => {
    expect run_command("--units us ale.xml")
      == CommandResult { stdout: pale_ale_in_us_units.utf8_lossy() }
    expect run_command("ale.xml").stdout.contains("Maris Otter  4.082 kg")
    expect run_command("ale.xml") == run_command("-u metric -", input: pale_ale.utf8_lossy())
  })
}

test "a lone RECIPE is printed with its style, its notes and what's left out" with scenarios {
  more = [
    listed("YEAST", [varied(london_ale, "NAME=Bohemian,TYPE=Lager")]),
    record("STYLE", "NAME=Czech Lager,VERSION=1"),
    "<NOTES>Chill &amp; wait.\n\nLager   for six weeks.</NOTES>",
  ]
  input = all_grain(
    "NAME=Pilsner,PRIMARY_TEMP=10,CARBONATION=2.4",
    malt: "NAME=Pils,COLOR=2",
    hop: "NAME=Saaz,ALPHA=3.5,AMOUNT=0.06",
    more: more.join(""),
  )
  stdout = """
    Pilsner
    =======
    Style       Czech Lager
    Type        All Grain
    Batch size  5.28 gal
    Boil size   6.60 gal
    Boil time   60 min
    Efficiency  75.0%

    Fermentables
      Name   Amount  Type   Yield   Color
      Pils  8.82 lb  Grain  80.0%  2.0 °L

    Hops
      Name   Amount  Use     Time  Alpha
      Saaz  2.12 oz  Boil  60 min   3.5%

    Yeast
      Name          Amount  Type   Form
      Bohemian  4.23 fl oz  Lager  Liquid

    Mash
      Profile            Single
      Grain temperature  68.0 °F

    Mash steps
      Name  Type      Temperature    Time  Add water
      Rest  Infusion     150.8 °F  60 min   12.68 qt

    Notes
      Chill & wait.

      Lager for six weeks.

    In the file, but not checked or shown: fermentation schedule, carbonation.

    """
  with_tool(() => {
    expect run_command("--units us -", input: input) == CommandResult { stdout }
  })
}

test "a yeast's row says whether it's for the secondary, if any yeast does" with scenarios {
  input = file_of([
    with_yeasts("Old ale", [
      "NAME=London Ale,ADD_TO_SECONDARY=FALSE",
      "NAME=Brettanomyces,ADD_TO_SECONDARY=true",
      "NAME=House",
    ]),
    with_yeasts("Mild", ["NAME=London Ale,ADD_TO_SECONDARY= "]),
  ])
  stdout = """
    {extract_sheet("Old ale")}
    Yeast
      Name             Amount  Type  Form    Attenuation  Secondary
      London Ale     100.0 mL  Ale   Liquid        75.0%  FALSE
      Brettanomyces  100.0 mL  Ale   Liquid        75.0%  TRUE
      House          100.0 mL  Ale   Liquid        75.0%  -

    {extract_sheet("Mild")}
    Yeast
      Name          Amount  Type  Form    Attenuation
      London Ale  100.0 mL  Ale   Liquid        75.0%

    """
  with_tool(() => {
    expect run_command("-", input: input) == CommandResult { stdout }
  })
}

test "equipment, water and other ingredients are named wherever they stand" with scenarios {
  misc = record("MISC", moss)
  water = record("WATER", "NAME=Burton,VERSION=1,AMOUNT=20,CALCIUM=295")
  equipment = listed("EQUIPMENT", ["NAME=Kettle,VERSION=1"])
  input = file_of([
    extract("NAME=Loose moss", more: misc),
    extract(
      "NAME=All three",
      more: "<MISCELLANEOUS>{misc}{misc}</MISCELLANEOUS>{water}{equipment}",
    ),
    extract("NAME=Moss in a hop").replace("</HOP>", "{misc}</HOP>"),
    extract("NAME=Blanks", more: "<MISC/><WATER><NAME> </NAME></WATER>"),
  ])
  start = "In the file, but not checked or shown:"
  stdout = [
    extract_sheet("Loose moss"),
    "{start} miscellaneous ingredients.\n",
    extract_sheet("All three"),
    "{start} equipment, water profiles, miscellaneous ingredients.\n",
    extract_sheet("Moss in a hop"),
    "{start} miscellaneous ingredients.\n",
    extract_sheet("Blanks"),
  ].join("\n")
  with_tool(() => {
    expect run_command("-", input: input) == CommandResult { stdout }
  })
}
