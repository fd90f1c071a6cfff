// Runs the command with --batch, then with --efficiency, and then with both.
import server/scenarios { CommandResult, run_command }
import /src/main { rejection, with_tool }
import /src/sample_recipes { all_grain, all_grain_sheet, extract, extract_sheet }
import /src/samples { file_of }

test "--batch scales every amount, and nothing else" with scenarios {
  stdout = """
    Bitter
    ======
    Type              All Grain
    Batch size        10.00 L
    Scaled from       20.00 L
    Scale factor      0.500
    Boil size         12.50 L
    Boil time         60 min
    Efficiency        75.0%
    Original gravity  1.050

    Fermentables
      Name            Amount  Type      Yield   Color  After boil
      Pale          2.000 kg  Grain     80.0%  3.0 °L  -
      Flaked maize  0.200 kg  Adjunct   80.0%  1.0 °L  -
      Cane sugar    0.100 kg  Sugar    100.0%  0.0 °L  -
      Cherries      0.500 kg  Adjunct   14.0%  3.0 °L  TRUE

    Hops
      Name      Amount  Use        Time  Alpha
      Fuggle    15.3 g  Boil     60 min   5.0%
      Goldings  10.0 g  Dry Hop     3 d   5.0%

    Yeast
      Name     Amount  Type  Form
      Dry ale   5.8 g  Ale   Dry

    Mash
      Profile            Single
      Grain temperature  20.0 °C

    Mash steps
      Name      Type         Temperature    Time  Add water
      Rest      Infusion         66.0 °C  60 min     6.00 L
      Mash out  Temperature      76.0 °C  10 min          -

    """
  with_tool(() => {
    expect run_command("--batch 10L -", input: sample_recipes.bitter()) == CommandResult { stdout }
  })
}

test "a brewery's recipe has a scale factor that's fine enough to use" with scenarios {
  input = all_grain(
    "NAME=Brewery,BATCH_SIZE=1174,BOIL_SIZE=1300",
    malt: "AMOUNT=230",
    hop: "AMOUNT=1.8",
    step: "INFUSE_AMOUNT=620",
  )
  summary: List<Text> = [
    "Type          All Grain",
    "Batch size    4.00 L",
    "Scaled from   1174.00 L",
    "Scale factor  0.003407",
    "Boil size     4.43 L",
    "Boil time     60 min",
    "Efficiency    75.0%",
  ]
  stdout = all_grain_sheet("Brewery", summary, "0.784 kg", "6.1 g", "2.11 L")
  with_tool(() => {
    expect run_command("--batch 4L -", input: input) == CommandResult { stdout }
  })
}

test "a scale factor has six places just when it's below a tenth" with scenarios {
  (name, liters, malt, hops, original, factor, scaled_malt) = each(
    ("A tenth", "40", "6", "0.06", "40.00", "0.100", "0.600"),
    ("Under a tenth", "40.01", "6", "0.06", "40.01", "0.099975", "0.600"),
    ("Barely under", "40.0000001", "6", "0.06", "40.00", "0.100000", "0.600"),
    ("A tie", "512", "77", "0.77", "512.00", "0.007813", "0.602"),
    ("The last tie", "8000000", "1200000", "12000", "8000000.00", "0.000001", "0.600"),
    ("A lake", "10000000", "1500000", "15000", "10000000.00", "<0.000001", "0.600"),
  )
  input = extract(
    "NAME={name},BATCH_SIZE={liters},BOIL_SIZE={liters},EFFICIENCY=75",
    malt: "AMOUNT={malt}",
    hop: "AMOUNT={hops}",
  )
  summary: List<Text> = [
    "Type          Extract",
    "Batch size    4.00 L",
    "Scaled from   {original} L",
    "Scale factor  {factor}",
    "Boil size     4.00 L",
    "Boil time     60 min",
    "Efficiency    75.0%",
  ]
  stdout = extract_sheet(name, summary, "{scaled_malt} kg", "6.0 g")
  with_tool(() => {
    expect run_command("--batch 4L -", input: input) == CommandResult { stdout }
  })
}

test "--batch rejects a recipe whose size is zero, and scales the others" with scenarios {
  empty = sample_recipes.quick().replace("<BATCH_SIZE>10", "<BATCH_SIZE>0.0")
  input = file_of([empty, sample_recipes.mild()])
  rejected = rejection([
    `-:1: recipe 1 "Quick": BATCH_SIZE is zero, so the recipe can't be scaled from it`,
    `-:1: recipe 1 "Quick" is rejected: 1 problem`,
  ])
  stdout = """
    Mild
    ====
    Type          Partial Mash
    Batch size    37.85 L
    Scaled from   3.00 L
    Scale factor  12.618
    Boil size     50.47 L
    Boil time     60 min
    Efficiency    70.0%

    Fermentables
      Name         Amount  Type         Yield   Color
      Mild malt  3.790 kg  Grain        80.0%  3.0 °L
      Light DME  1.893 kg  Dry Extract  95.0%  3.0 °L

    Hops
      Name    Amount  Use     Time  Alpha
      Fuggle  56.0 g  Boil  60 min   5.0%

    Yeast
      Name      Amount  Type  Form
      London  378.5 mL  Ale   Liquid

    Mash
      Profile            Single
      Grain temperature  20.0 °C

    Mash steps
      Name  Type      Temperature    Time  Add water
      Rest  Infusion      66.0 °C  60 min    11.36 L

    """
  with_tool(() => {
    expect run_command("--batch 10gal -", input: input) == CommandResult { ..rejected, stdout }
    expect run_command("-", input: input).exit_code == 0
  })
}

test "--batch alone takes a recipe with a mistyped efficiency" with scenarios {
  summary: List<Text> = [
    "Type          All Grain",
    "Batch size    10.00 L",
    "Scaled from   20.00 L",
    "Scale factor  0.500",
    "Boil size     12.50 L",
    "Boil time     60 min",
    "Efficiency    0.7%",
  ]
  stdout = all_grain_sheet("Fraction", summary, "2.000 kg", "15.0 g", "6.00 L")
  with_tool(() => {
    expect run_command("--batch 10L -", input: all_grain("NAME=Fraction,EFFICIENCY=0.72"))
      == CommandResult { stdout }
  })
}

test "--efficiency adjusts what's mashed, and the mash's water" with scenarios {
  stdout = """
    Bitter
    ======
    Type              All Grain
    Batch size        20.00 L
    Boil size         25.00 L
    Boil time         60 min
    Efficiency        60.0%
    Adjusted from     75.0%
    Original gravity  1.050

    Fermentables
      Name            Amount  Type      Yield   Color  After boil
      Pale          5.000 kg  Grain     80.0%  3.0 °L  -
      Flaked maize  0.500 kg  Adjunct   80.0%  1.0 °L  -
      Cane sugar    0.200 kg  Sugar    100.0%  0.0 °L  -
      Cherries      1.000 kg  Adjunct   14.0%  3.0 °L  TRUE

    Hops
      Name      Amount  Use        Time  Alpha
      Fuggle    30.5 g  Boil     60 min   5.0%
      Goldings  20.0 g  Dry Hop     3 d   5.0%

    Yeast
      Name     Amount  Type  Form
      Dry ale  11.5 g  Ale   Dry

    Mash
      Profile            Single
      Grain temperature  20.0 °C

    Mash steps
      Name      Type         Temperature    Time  Add water
      Rest      Infusion         66.0 °C  60 min    15.00 L
      Mash out  Temperature      76.0 °C  10 min          -

    """
  with_tool(() => {
    expect run_command("--efficiency 60 -", input: sample_recipes.bitter())
      == CommandResult { stdout }
  })
}

test "--efficiency adjusts from exactly 10 and 100, and from nothing beyond them" with scenarios {
  input = file_of([
    all_grain("NAME=Just under,EFFICIENCY=9.99"),
    all_grain("NAME=Ten,EFFICIENCY=10"),
    all_grain("NAME=Hundred,EFFICIENCY=100"),
    all_grain("NAME=Just over,EFFICIENCY=100.01"),
    extract("NAME=Kit,EFFICIENCY=720"),
  ])
  summary: List<Text> = [
    "Type           All Grain",
    "Batch size     20.00 L",
    "Boil size      25.00 L",
    "Boil time      60 min",
    "Efficiency     50.0%",
  ]
  stdout = [
    all_grain_sheet("Ten", summary + ["Adjusted from  10.0%"], "0.800 kg", "30.0 g", "2.40 L"),
    all_grain_sheet(
      "Hundred",
      summary + ["Adjusted from  100.0%"],
      "8.000 kg",
      "30.0 g",
      "24.00 L",
    ),
    extract_sheet("Kit", sample_recipes.extract_summary + ["Efficiency  720.0%"]),
  ].join("\n")
  rejected = rejection([
    `-:1: recipe 1 "Just under": EFFICIENCY is outside 10 to 100, so the recipe can't be scaled from it`,
    `-:1: recipe 1 "Just under" is rejected: 1 problem`,
    `-:1: recipe 4 "Just over": EFFICIENCY is outside 10 to 100, so the recipe can't be scaled from it`,
    `-:1: recipe 4 "Just over" is rejected: 1 problem`,
  ])
  with_tool(() => {
    expect run_command("--efficiency 50 -", input: input) == CommandResult { ..rejected, stdout }
  })
}

test "--efficiency rejects a mashed recipe whose own is zero" with scenarios {
  input = sample_recipes.mild().replace("<EFFICIENCY>70", "<EFFICIENCY>0")
  with_tool(() => {
    expect run_command("--efficiency 70 -", input: input) == rejection([
      `-:1: recipe 1 "Mild": EFFICIENCY is outside 10 to 100, so the recipe can't be scaled from it`,
      `-:1: recipe 1 "Mild" is rejected: 1 problem`,
    ])
    expect run_command(each("-", "--batch 20L -"), input: input).exit_code == 0
  })
}

test "--efficiency rejects a recipe whose own is mistyped" with scenarios {
  input =
    file_of([all_grain("NAME=Typo,EFFICIENCY=720"), all_grain("NAME=Fraction,EFFICIENCY=0.72")])
  with_tool(() => {
    expect run_command("--efficiency 65 -", input: input) == rejection([
      `-:1: recipe 1 "Typo": EFFICIENCY is outside 10 to 100, so the recipe can't be scaled from it`,
      `-:1: recipe 1 "Typo" is rejected: 1 problem`,
      `-:1: recipe 2 "Fraction": EFFICIENCY is outside 10 to 100, so the recipe can't be scaled from it`,
      `-:1: recipe 2 "Fraction" is rejected: 1 problem`,
    ])
  })
}

test "both options work together, and with the units" with scenarios {
  stdout = """
    Bitter
    ======
    Type              All Grain
    Batch size        5.00 gal
    Scaled from       5.28 gal
    Scale factor      0.946
    Boil size         6.25 gal
    Boil time         60 min
    Efficiency        62.5%
    Adjusted from     75.0%
    Original gravity  1.050

    Fermentables
      Name            Amount  Type      Yield   Color  After boil
      Pale          10.01 lb  Grain     80.0%  3.0 °L  -
      Flaked maize   1.00 lb  Adjunct   80.0%  1.0 °L  -
      Cane sugar     0.42 lb  Sugar    100.0%  0.0 °L  -
      Cherries       2.09 lb  Adjunct   14.0%  3.0 °L  TRUE

    Hops
      Name       Amount  Use        Time  Alpha
      Fuggle    1.02 oz  Boil     60 min   5.0%
      Goldings  0.67 oz  Dry Hop     3 d   5.0%

    Yeast
      Name      Amount  Type  Form
      Dry ale  0.38 oz  Ale   Dry

    Mash
      Profile            Single
      Grain temperature  68.0 °F

    Mash steps
      Name      Type         Temperature    Time  Add water
      Rest      Infusion        150.8 °F  60 min   14.40 qt
      Mash out  Temperature     168.8 °F  10 min          -

    """
  with_tool(() => {
    scenarios.write_file("bitter.xml", sample_recipes.bitter())
    expect run_command("--units us --batch '5 Gal' --efficiency 62.5% bitter.xml")
      == CommandResult { stdout }
  })
}

test "each recipe has its own factors, and an Extract one has no grain factor" with scenarios {
  input = file_of([sample_recipes.mild(), sample_recipes.kit(), sample_recipes.quick()])
  stdout = """
    Mild
    ====
    Type           Partial Mash
    Batch size     10.00 L
    Scaled from    3.00 L
    Scale factor   3.333
    Boil size      13.33 L
    Boil time      60 min
    Efficiency     56.0%
    Adjusted from  70.0%

    Fermentables
      Name         Amount  Type         Yield   Color
      Mild malt  1.252 kg  Grain        80.0%  3.0 °L
      Light DME  0.500 kg  Dry Extract  95.0%  3.0 °L

    Hops
      Name    Amount  Use     Time  Alpha
      Fuggle  14.8 g  Boil  60 min   5.0%

    Yeast
      Name      Amount  Type  Form
      London  100.0 mL  Ale   Liquid

    Mash
      Profile            Single
      Grain temperature  20.0 °C

    Mash steps
      Name  Type      Temperature    Time  Add water
      Rest  Infusion      66.0 °C  60 min     3.75 L

    Kit
    ===
    Type          Extract
    Batch size    10.00 L
    Scaled from   25.00 L
    Scale factor  0.400
    Boil size     4.00 L
    Boil time     30 min
    Efficiency    0.0%

    Fermentables
      Name       Amount  Type     Yield    Color
      Syrup    1.200 kg  Extract  80.0%  3.0 SRM
      Crystal  0.100 kg  Grain    80.0%  60.0 °L

    Hops
      Name  Amount  Use     Time  Alpha
      Saaz  <0.1 g  Boil  60 min   5.0%

    Quick
    =====
    Type          Extract
    Batch size    10.00 L
    Scaled from   10.00 L
    Scale factor  1.000
    Boil size     5.00 L
    Boil time     15 min

    Fermentables
      Name       Amount  Type   Yield    Color
      Crystal  0.100 kg  Grain  80.0%  60.0 °L

    """
  with_tool(() => {
    expect run_command("--batch 10l --efficiency 56 -", input: input) == CommandResult { stdout }
  })
}
