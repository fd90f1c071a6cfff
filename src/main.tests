// These tests run the real main on a simulated machine.
import tasks
import server/scenarios { CommandResult, run_command, start_command }
import ./sample_recipes { all_grain, all_grain_sheet, extract, extract_sheet, london_ale }
import ./samples { changed, file_of, listed, mash_with, recipe_xml, record, varied }

const pale_ale: [u8] = embed "../examples/pale-ale.xml"
const pale_ale_in_us_units: [u8] = embed "../test/pale-ale.us.txt"

pub fn with_tool(scene: fn()) {
  scenarios.run(main, autostart: false, files: [("ale.xml", pale_ale.utf8_lossy())], scene)
}

pub fn rejection(lines: [Str]) -> CommandResult {
  CommandResult { exit_code: 1, stderr: lines.map(line => "{line}\n").join("") }
}

// The pale ale, with each line blanked that has one of these texts.
fn pale_ale_without(texts: [Str]) -> Text {
  whole = pale_ale.utf8_lossy()
  whole.lines()
    .map(line => if texts.any(text => line.contains(text)) { "" } else { line })
    .join("\n")
}

test "a valid recipe is printed in the units asked for" with scenarios {
  with_tool(() => {
    expect run_command("--units us ale.xml")
      == CommandResult { stdout: pale_ale_in_us_units.utf8_lossy() }
    expect run_command("ale.xml").stdout.contains("Maris Otter  4.082 kg")
    expect run_command("ale.xml") == run_command("-u metric -", input: pale_ale.utf8_lossy())
  })
}

test "an incomplete recipe is rejected, and nothing of it is printed" with scenarios {
  input = pale_ale.utf8_lossy()
    .replace("<INFUSE_AMOUNT>11.5</INFUSE_AMOUNT>", "")
    .replace("<TIME>5760</TIME>", "<TIME/>")
  with_tool(() => {
    expect run_command("-", input: input) == rejection([
      `-:46: hop 2 "East Kent Goldings": TIME is missing (required of every hop)`,
      `-:71: mash step 1 "Conversion": INFUSE_AMOUNT is missing (required when TYPE is Infusion)`,
      `-:3: recipe 1 "Towpath Pale Ale" is rejected: 2 problems`,
    ])
  })
}

test "mash steps that have lost their own tags are rejected" with scenarios {
  with_tool(() => {
    expect run_command("-", input: pale_ale_without(["MASH_STEP>", "INFUSE_AMOUNT"])) == rejection([
      "-:72: <NAME> doesn't belong inside <MASH_STEPS>",
      "-:73: <VERSION> doesn't belong inside <MASH_STEPS>",
      "-:74: <TYPE> doesn't belong inside <MASH_STEPS>",
      "-:76: <STEP_TEMP> doesn't belong inside <MASH_STEPS>",
      "-:77: <STEP_TIME> doesn't belong inside <MASH_STEPS>",
      "-:80: <NAME> doesn't belong inside <MASH_STEPS>",
      "-:81: <VERSION> doesn't belong inside <MASH_STEPS>",
      "-:82: <TYPE> doesn't belong inside <MASH_STEPS>",
      "-:83: <STEP_TEMP> doesn't belong inside <MASH_STEPS>",
      "-:84: <STEP_TIME> doesn't belong inside <MASH_STEPS>",
      "-:85: <RAMP_TIME> doesn't belong inside <MASH_STEPS>",
      `-:3: recipe 1 "Towpath Pale Ale" is rejected: 11 problems`,
    ])
  })
}

test "ingredients that have lost their own tags are rejected" with scenarios {
  (tag, line) = each(("FERMENTABLE", 20), ("HOP", 38), ("YEAST", 57))
  with_tool(() => {
    run = run_command("-", input: pale_ale_without(["{tag}>"]))
    expect run.exit_code == 1 and run.stdout == ""
    expect run.stderr.starts_with("-:{line}: <NAME> doesn't belong inside <{tag}S>\n")
  })
}

test "mash steps are rejected if their tags and their list's are misspelled" with scenarios {
  input = pale_ale_without(["INFUSE_AMOUNT"]).replace("MASH_STEP", "MASHSTEP")
  with_tool(() => {
    expect run_command("-", input: input) == rejection([
      "-:71: <MASHSTEP> looks like a mash step, but isn't a <MASH_STEP>",
      "-:79: <MASHSTEP> looks like a mash step, but isn't a <MASH_STEP>",
      `-:3: recipe 1 "Towpath Pale Ale" is rejected: 2 problems`,
    ])
  })
}

test "the user's tables add required fields" with scenarios {
  with_tool(() => {
    scenarios.write_file("met.csv", "record,type,field\nMASH_STEP,Temperature,RAMP_TIME\n")
    scenarios.write_file("unmet.csv", "record,type,field\nHOP,Dry Hop,FORM\n")
    expect run_command("--require met.csv ale.xml") == run_command("ale.xml")
    tables = each("-r unmet.csv -r met.csv", "-r met.csv -r unmet.csv")
    expect run_command("{tables} ale.xml") == rejection([
      `ale.xml:46: hop 2 "East Kent Goldings": FORM is missing (required when USE is Dry Hop)`,
      `ale.xml:3: recipe 1 "Towpath Pale Ale" is rejected: 1 problem`,
    ])
  })
}

test "nothing is checked if a table can't be used" with scenarios {
  with_tool(() => {
    scenarios.write_file("t.csv", "record,type,field\nHOP,Aroma,FORM\n")
    expect run_command("-r t.csv ale.xml") == CommandResult {
      exit_code: 2,
      stderr: "t.csv:2: \"Aroma\" is ambiguous: write USE=Aroma or TYPE=Aroma\n",
    }

    expect run_command("-r x ale.xml")
      == CommandResult { exit_code: 2, stderr: "beercheck: \"x\": no such file or folder\n" }
  })
}

test "each recipe in a file is judged by itself" with scenarios {
  good = recipe_xml(listed("HOP", [samples.hop]))
  bad = recipe_xml(mash_with([changed(samples.step, "STEP_TIME", none)]))
  with_tool(() => {
    sheet = run_command("-", input: good).stdout
    expect run_command("-", input: file_of([good, bad, good])) == CommandResult {
      ..rejection([
        `-:1: mash step 1 "Rest": STEP_TIME is missing (required of every mash step)`,
        `-:1: recipe 2 "Ale" is rejected: 1 problem`,
      ]),
      stdout: "{sheet}\n{sheet}",
    }
  })
}

test "a record outside any recipe is reported, and the recipe is still printed" with scenarios {
  (tag, stray) = each(
    ("HOP", record("HOP", samples.hop)),
    ("HOP", "<hop>Saaz</hop>"),
    ("MASH_STEP", "<MASH_STEP/>"),
    ("HOPS", listed("HOP", [samples.hop])),
    ("MASH", mash_with([samples.step])),
    ("BATCH_SIZE", "<BATCH_SIZE>20</BATCH_SIZE>"),
  )
  good = recipe_xml("")
  input = "<RECIPES>\n{each(stray + good, good + stray)}</RECIPES>"
  with_tool(() => {
    expect run_command("-", input: input) == CommandResult {
      ..rejection(["-:2: <{tag}> doesn't belong inside <RECIPES>"]),
      stdout: run_command("-", input: good).stdout,
    }
  })
}

test "a file that isn't a recipe is rejected" with scenarios {
  with_tool(() => {
    expect run_command("-", input: "malt")
      == rejection(["-:1: this isn't valid XML: expected an element"])
    expect run_command("-", input: "<RECIPES/>")
      == rejection(["-:1: <RECIPES> holds no BeerXML recipe"])
    scenarios.write_file("photo", [0xff, 0xd8])
    expect run_command("photo")
      == rejection(["photo:1: this isn't text in UTF-8, UTF-16 or a declared ISO-8859-1"])
  })
}

test "a message can't control the terminal" with scenarios {
  input = recipe_xml(listed("HOP", ["NAME=a&#27;[2J&#10;b"]))
  with_tool(() => {
    stderr = run_command("-", input: input).stderr
    expect not stderr.contains("\u{1b}") and stderr.lines().all(line => line.starts_with("-:1: "))
  })
}

test "a check that can't start exits with 2" with scenarios {
  with_tool(() => {
    expect run_command("x")
      == CommandResult { exit_code: 2, stderr: "beercheck: \"x\": no such file or folder\n" }
    expect run_command("--units imperial ale.xml").exit_code == 2
    expect run_command("").exit_code == 2
    expect run_command("--help").stdout.contains("usage")
  })
}

test "a wrong SIZE, PERCENT or FIELD exits with 2, before any recipe is checked" with scenarios {
  (option, wrong_values) = each(
    ("--batch", "20 0L -5gal"),
    ("--efficiency", "0.65 101 -65%"),
    ("--allow-missing", "YEILD NAME VERSION OG TYPE MASH RAMP_TIME AMOUNT,YIELD ''"),
  )
  rest = each("-", "--allow-missing COLOR -")  // A good option after it doesn't hide the mistake.
  input = each(extract("NAME=Kit"), "malt")
  with_tool(() => {
    for value in wrong_values.words() {
      run = run_command("{option} {value} {rest}", input: input)
      expect run.exit_code == 2 and run.stdout == ""
      expect run.stderr.starts_with("beercheck: {option}") and not run.stderr.contains("-:1:")
    }
  })
}

test "the help has both scaling options, and --allow-missing" with scenarios {
  option = each("--batch SIZE", "--efficiency PERCENT", "--allow-missing FIELD")
  with_tool(() => { expect run_command("--help").stdout.contains(option) })
}

test "a reader that goes away ends the tool with 141" with scenarios {
  with_tool(() => {
    process = start_command("ale.xml")
    process.close_output()
    expect process.wait_for_exit(1m) == 141
  })
}

// Changes one byte of a valid input, or truncates the input there.
test "damaged input doesn't hang the program" (position: u16, new_byte: u8?, units: System) {
  var input = copy pale_ale
  index = Int(position) % input.size
  if new_byte is some(byte) { input[index] = byte } else { input.truncate(index) }
  found = tasks.isolated(
    limits: tasks.Limits { cpu: :total(1s), memory: 1 << 28 },
    () => report.on_file(input, [], units),
  )
  expect found.sheets.is_empty() != found.complaints.is_empty()
}

const moss = "NAME=Irish moss,VERSION=1,TYPE=Fining,USE=Boil,TIME=15,AMOUNT=0.01"

test "equipment, water and other ingredients are named wherever they stand" with scenarios {
  misc = record("MISC", moss)
  water = record("WATER", "NAME=Burton,VERSION=1,AMOUNT=20,CALCIUM=295")
  equipment = listed("EQUIPMENT", ["NAME=Kettle,VERSION=1"])
  input = file_of([
    extract("NAME=Loose moss", more: misc),
    extract(
      "NAME=All three",
      more: "<MISCELLANEOUS>{misc}{misc}</MISCELLANEOUS>{water}{equipment}",
    ),
    extract("NAME=Moss in a hop").replace("</HOP>", "{misc}</HOP>"),
    extract("NAME=Blanks", more: "<MISC/><WATER><NAME> </NAME></WATER>"),
  ])
  start = "In the file, but not checked or shown:"
  stdout = [
    extract_sheet("Loose moss"),
    "{start} miscellaneous ingredients.\n",
    extract_sheet("All three"),
    "{start} equipment, water profiles, miscellaneous ingredients.\n",
    extract_sheet("Moss in a hop"),
    "{start} miscellaneous ingredients.\n",
    extract_sheet("Blanks"),
  ].join("\n")
  with_tool(() => {
    expect run_command("-", input: input) == CommandResult { stdout }
  })
}

test "a MISC directly in HOPS rejects its recipe" with scenarios {
  input = extract("NAME=Kit").replace("<HOPS>", "<HOPS>{record("MISC", moss)}")
  with_tool(() => {
    expect run_command("-", input: input) == rejection([
      "-:1: <MISC> doesn't belong inside <HOPS>",
      `-:1: recipe 1 "Kit" is rejected: 1 problem`,
    ])
  })
}

// Each of `yeasts` has the name, and any other fields.
fn with_yeasts(name: Str, yeasts: [Str]) -> Text {
  lists = yeasts.map(details => varied(london_ale, "AMOUNT=0.1,ATTENUATION=75,{details}"))
  extract("NAME={name}", more: listed("YEAST", lists))
}

test "a yeast's row says whether it's for the secondary, if any yeast does" with scenarios {
  input = file_of([
    with_yeasts("Old ale", [
      "NAME=London Ale,ADD_TO_SECONDARY=FALSE",
      "NAME=Brettanomyces,ADD_TO_SECONDARY=true",
      "NAME=House",
    ]),
    with_yeasts("Mild", ["NAME=London Ale,ADD_TO_SECONDARY= "]),
  ])
  stdout = """
    {extract_sheet("Old ale")}
    Yeast
      Name             Amount  Type  Form    Attenuation  Secondary
      London Ale     100.0 mL  Ale   Liquid        75.0%  FALSE
      Brettanomyces  100.0 mL  Ale   Liquid        75.0%  TRUE
      House          100.0 mL  Ale   Liquid        75.0%  -

    {extract_sheet("Mild")}
    Yeast
      Name          Amount  Type  Form    Attenuation
      London Ale  100.0 mL  Ale   Liquid        75.0%

    """
  with_tool(() => {
    expect run_command("-", input: input) == CommandResult { stdout }
  })
}

test "an ADD_TO_SECONDARY that isn't TRUE or FALSE rejects its recipe" with scenarios {
  input = with_yeasts("Old ale", ["NAME=Brettanomyces,ADD_TO_SECONDARY=later"])
  with_tool(() => {
    expect run_command("-", input: input) == rejection([
      `-:1: yeast 1 "Brettanomyces": ADD_TO_SECONDARY is "later", but has to be one of TRUE, FALSE`,
      `-:1: recipe 1 "Old ale" is rejected: 1 problem`,
    ])
  })
}

// The pale ale with an é in its name, as the byte E9.
fn accented_pale_ale(encoding: Str) -> List<u8> {
  (start, rest) = pale_ale.utf8_lossy().cut_text("Pale Ale")
  concat([
    start.replace("ISO-8859-1", encoding),
    "P",
    [0xe9],
    "le Ale",
    rest else panic("it has a name"),
  ])
}

test "a file is read as Latin-1 however it spells that" with scenarios {
  encoding = each("ISO-8859-1", "ISO_8859-1", "latin-1", "ISO8859_1", "Cp1252")
  stdout = pale_ale_in_us_units.utf8_lossy().replace("Towpath Pale", "Towpath Péle")
  with_tool(() => {
    scenarios.write_file("accented.xml", accented_pale_ale(encoding))
    expect run_command("--units us accented.xml") == CommandResult { stdout }
  })
}

test "a file that declares another encoding isn't read as Latin-1" with scenarios {
  with_tool(() => {
    scenarios.write_file("accented.xml", accented_pale_ale("ISO-8859-15"))
    expect run_command("accented.xml")
      == rejection(["accented.xml:1: this isn't text in UTF-8, UTF-16 or a declared ISO-8859-1"])
  })
}
