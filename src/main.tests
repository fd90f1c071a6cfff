// These tests run the real main on a simulated machine. They cover its command line, then how it
// reads a file, and then its output. Those of each feature are in command/.
import tasks
import server/scenarios { CommandResult, run_command, start_command }
import ./sample_recipes { extract, pale_ale, pale_ale_in_us_units }
import ./samples { listed, recipe_xml }

// Runs the scene on a machine that has the tool, and the pale ale in ale.xml.
pub fn with_tool(scene: fn()) {
  scenarios.run(main, autostart: false, files: [("ale.xml", pale_ale.utf8_lossy())], scene)
}

pub fn rejection(lines: [Str]) -> CommandResult {
  CommandResult { exit_code: 1, stderr: lines.map(line => "{line}\n").join("") }
}

// The pale ale with an é in its name, as the byte E9.
fn accented_pale_ale(encoding: Str) -> List<u8> {
  (start, rest) = pale_ale.utf8_lossy().cut_text("Pale Ale")
  concat([
    start.replace("ISO-8859-1", encoding),
    "P",
    [0xe9],
    "le Ale",
    rest else panic("it has a name"),
  ])
}

test "a check that can't start exits with 2" with scenarios {
  with_tool(() => {
    expect run_command("x")
      == CommandResult { exit_code: 2, stderr: "beercheck: \"x\": no such file or folder\n" }
    expect run_command("--units imperial ale.xml").exit_code == 2
    expect run_command("").exit_code == 2
    expect run_command("--help").stdout.contains("usage")
  })
}

test "a wrong SIZE, PERCENT or FIELD exits with 2, before any recipe is checked" with scenarios {
  (option, wrong_values) = each(
    ("--batch", "20 0L -5gal"),
    ("--efficiency", "0.65 101 -65%"),
    ("--allow-missing", "YEILD NAME VERSION OG TYPE MASH RAMP_TIME AMOUNT,YIELD ''"),
  )
  rest = each("-", "--allow-missing COLOR -")  // A good option after it doesn't hide the mistake.
  input = each(extract("NAME=Kit"), "malt")
  with_tool(() => {
    for value in wrong_values.words() {
      run = run_command("{option} {value} {rest}", input: input)
      expect run.exit_code == 2 and run.stdout == ""
      expect run.stderr.starts_with("beercheck: {option}") and not run.stderr.contains("-:1:")
    }
  })
}

test "the help has both scaling options, and --allow-missing" with scenarios {
  option = each("--batch SIZE", "--efficiency PERCENT", "--allow-missing FIELD")
  with_tool(() => { expect run_command("--help").stdout.contains(option) })
}

test "a file that isn't a recipe is rejected" with scenarios {
  with_tool(() => {
    expect run_command("-", input: "malt")
      == rejection(["-:1: this isn't valid XML: expected an element"])
    expect run_command("-", input: "<RECIPES/>")
      == rejection(["-:1: <RECIPES> holds no BeerXML recipe"])
    scenarios.write_file("photo", [0xff, 0xd8])
    expect run_command("photo")
      == rejection(["photo:1: this isn't text in UTF-8, UTF-16 or a declared ISO-8859-1"])
  })
}

test "nothing is printed from a file that's cut short, not even a whole recipe" with scenarios {
  input = "<RECIPES>{extract("NAME=Whole")}<RECIPE><NAME>Cut short</NAME>"
  with_tool(() => {
    expect run_command("-", input: input)
      == rejection(["-:1: this isn't valid XML: <RECIPE> on line 1 is never closed"])
  })
}

test "a file is read as Latin-1 however it spells that" with scenarios {
  encoding = each("ISO-8859-1", "ISO_8859-1", "latin-1", "ISO8859_1", "Cp1252")
  stdout = pale_ale_in_us_units.utf8_lossy().replace("Towpath Pale", "Towpath Péle")
  with_tool(() => {
    scenarios.write_file("accented.xml", accented_pale_ale(encoding))
    expect run_command("--units us accented.xml") == CommandResult { stdout }
  })
}

test "a file that declares another encoding isn't read as Latin-1" with scenarios {
  with_tool(() => {
    scenarios.write_file("accented.xml", accented_pale_ale("ISO-8859-15"))
    expect run_command("accented.xml")
      == rejection(["accented.xml:1: this isn't text in UTF-8, UTF-16 or a declared ISO-8859-1"])
  })
}

// Changes one byte of a valid input, or truncates the input there.
test "damaged input doesn't hang the program" (position: u16, new_byte: u8?, units: System) {
  var input = copy pale_ale
  index = Int(position) % input.size
  if new_byte is some(byte) { input[index] = byte } else { input.truncate(index) }
  found = tasks.isolated(
    limits: tasks.Limits { cpu: :total(1s), memory: 1 << 28 },
    () => report.on_file(input, units),
  )
  expect found.sheets.is_empty() != found.complaints.is_empty()
}

test "a message can't control the terminal" with scenarios {
  input = recipe_xml(listed("HOP", ["NAME=a&#27;[2J&#10;b"]))
  with_tool(() => {
    stderr = run_command("-", input: input).stderr
    expect not stderr.contains("\u{1b}") and stderr.lines().all(line => line.starts_with("-:1: "))
  })
}

test "a reader that goes away ends the tool with 141" with scenarios {
  with_tool(() => {
    process = start_command("ale.xml")
    process.close_output()
    expect process.wait_for_exit(1m) == 141
  })
}
