// Runs the command with --allow-missing: first the gaps that it excuses, and then those it doesn't.
import server/scenarios { CommandResult, run_command }
import /src/main { rejection, with_tool }
import /src/sample_recipes { all_grain, all_grain_sheet, extract, extract_sheet, london_ale }
import /src/samples { file_of, listed, varied }

const packet = "NAME=Bottling,VERSION=1,TYPE=Ale,FORM=Dry"  // This yeast has no AMOUNT.

fn bottled_bitter() -> Text {
  all_grain("NAME=Bitter", more: listed("YEAST", [london_ale, packet]))
}

test "an amount that's allowed to be missing is a dash" with scenarios {
  yeast_table: List<Text> = [
    "Name          Amount  Type  Form",
    "London ale  125.0 mL  Ale   Liquid",
    "Bottling           -  Ale   Dry",
  ]
  stdout = all_grain_sheet("Bitter", yeast_table: yeast_table)
  with_tool(() => {
    expect run_command("--allow-missing AMOUNT -", input: bottled_bitter())
      == CommandResult { stdout }
    expect run_command("-", input: bottled_bitter()).exit_code == 1
  })
}

test "several fields can be allowed, and a gap has no column or line of its own" with scenarios {
  input = sample_recipes.mild_with_gaps()
  options = ["yield", "Color", "GRAIN_TEMP", "boil_size"].map(field => "--allow-missing {field}")
  stdout = """
    Mild
    ====
    Type        All Grain
    Batch size  5.28 gal
    Boil time   60 min
    Efficiency  75.0%

    Fermentables
      Name      Amount  Type    Color
      Pale     8.82 lb  Grain  3.0 °L
      Crystal  0.55 lb  Grain       -

    Hops
      Name     Amount  Use     Time  Alpha
      Fuggle  1.06 oz  Boil  60 min   4.5%

    Yeast
      Name            Amount  Type  Form
      London ale  4.23 fl oz  Ale   Liquid

    Mash
      Profile  Single

    Mash steps
      Name  Type      Temperature    Time  Add water
      Rest  Infusion     150.8 °F  60 min   12.68 qt

    """
  with_tool(() => {
    expect run_command("{options.join(" ")} --units us -", input: input) == CommandResult { stdout }
  })
}

test "an allowed gap isn't among a rejected recipe's problems" with scenarios {
  input = file_of([
    extract("NAME=No color", malt: "no YIELD,no COLOR"),
    extract("NAME=No yield", malt: "no YIELD"),
  ])
  rejected = rejection([
    `-:1: fermentable 1 "Light DME": COLOR is missing (required of every fermentable)`,
    `-:1: recipe 1 "No color" is rejected: 1 problem`,
  ])
  stdout = """
    No yield
    ========
    Type        Extract
    Batch size  20.00 L
    Boil size   25.00 L
    Boil time   60 min

    Fermentables
      Name         Amount  Type          Color
      Light DME  3.000 kg  Dry Extract  3.0 °L

    Hops
      Name    Amount  Use     Time  Alpha
      Fuggle  30.0 g  Boil  60 min   4.5%

    """
  with_tool(() => {
    expect run_command("--allow-missing YIELD -", input: input)
      == CommandResult { ..rejected, stdout }
  })
}

test "no allowance lets an incomplete hop or mash step through" with scenarios {
  (tag, value) = each(
    ("AMOUNT", "0.03"),
    ("ALPHA", "4.5"),
    ("TIME", "60"),
    ("STEP_TEMP", "66"),
    ("STEP_TIME", "60"),
    ("INFUSE_AMOUNT", "12"),
  )
  complete = all_grain("NAME=Bitter")
  input = complete.replace("<{tag}>{value}</{tag}>", "")
  with_tool(() => {
    run = run_command("--allow-missing {tag} -", input: input)
    expect run.exit_code == 1 and run.stdout == "" and run.stderr.contains(": {tag} is missing")
    expect run == run_command("-", input: input)
    expect run_command("--allow-missing {tag} -", input: complete)
      == run_command("-", input: complete)
  })
}

test "a hop without an AMOUNT is named, though AMOUNT is allowed" with scenarios {
  input = all_grain("NAME=Pilsner", hop: "NAME=Saaz,FORM=Leaf,no AMOUNT")
  with_tool(() => {
    expect run_command("--allow-missing AMOUNT -", input: input) == rejection([
      `-:1: hop 1 "Saaz": AMOUNT is missing (required of every hop)`,
      `-:1: recipe 1 "Pilsner" is rejected: 1 problem`,
    ])
  })
}

test "an allowed field still has to be readable and possible" with scenarios {
  (value, expected) = each(("n/a", "a plain number, such as 1.5"), ("-1", "at least 0"))
  input = extract("NAME=Unreadable", malt: "YIELD={value}")
  with_tool(() => {
    expect run_command("--allow-missing YIELD -", input: input) == rejection([
      "-:1: fermentable 1 \"Light DME\": YIELD is \"{value}\", but has to be {expected}",
      `-:1: recipe 1 "Unreadable" is rejected: 1 problem`,
    ])
  })
}

test "the user's table applies to an allowed field" with scenarios {
  input = file_of([
    extract("NAME=Liquid", more: listed("YEAST", [varied(london_ale, "no AMOUNT")])),
    extract("NAME=Packet", more: listed("YEAST", [packet])),
  ])
  rejected = rejection([
    `-:1: yeast 1 "London ale": AMOUNT is missing (required when FORM is Liquid)`,
    `-:1: recipe 1 "Liquid" is rejected: 1 problem`,
  ])
  stdout = extract_sheet("Packet", yeast_table: ["Name      Type  Form", "Bottling  Ale   Dry"])
  with_tool(() => {
    scenarios.write_file("club.csv", "record,type,field\nYEAST,Liquid,AMOUNT\n")
    expect run_command("--allow-missing AMOUNT --require club.csv -", input: input)
      == CommandResult { ..rejected, stdout }
  })
}

test "--batch still needs a BATCH_SIZE, and leaves a gap as it is" with scenarios {
  input = file_of([extract("NAME=No size,no BATCH_SIZE"), bottled_bitter()])
  options = "--allow-missing BATCH_SIZE --allow-missing AMOUNT"
  rejected = rejection([
    `-:1: recipe 1 "No size": BATCH_SIZE is missing (required of every recipe)`,
    `-:1: recipe 1 "No size" is rejected: 1 problem`,
  ])
  summary: List<Text> = [
    "Type          All Grain",
    "Batch size    10.00 L",
    "Scaled from   20.00 L",
    "Scale factor  0.500",
    "Boil size     12.50 L",
    "Boil time     60 min",
    "Efficiency    75.0%",
  ]
  stdout = all_grain_sheet("Bitter", summary, "2.000 kg", "15.0 g", "6.00 L", [
    "Name         Amount  Type  Form",
    "London ale  62.5 mL  Ale   Liquid",
    "Bottling          -  Ale   Dry",
  ])
  with_tool(() => {
    expect run_command("{options} --batch 10L -", input: input)
      == CommandResult { ..rejected, stdout }
    expect run_command("{options} {each("-", "--efficiency 60 -")}", input: input).exit_code == 0
  })
}

test "--efficiency still needs a mashed recipe's EFFICIENCY" with scenarios {
  input = file_of([all_grain("NAME=Mashed,no EFFICIENCY"), extract("NAME=Kit")])
  option = "--allow-missing EFFICIENCY"
  rejected = rejection([
    `-:1: recipe 1 "Mashed": EFFICIENCY is missing (required when TYPE is All Grain)`,
    `-:1: recipe 1 "Mashed" is rejected: 1 problem`,
  ])
  stdout = extract_sheet("Kit")
  with_tool(() => {
    expect run_command("{option} --efficiency 60 -", input: input)
      == CommandResult { ..rejected, stdout }
    expect run_command("{option} {each("-", "--batch 10L -")}", input: input).exit_code == 0
  })
}
