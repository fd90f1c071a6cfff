// Runs the command with --require, and the user's tables of further required fields.
import server/scenarios { CommandResult, run_command }
import /src/main { rejection, with_tool }
import /src/sample_recipes { all_grain, all_grain_sheet, all_grain_summary }
import /src/samples { file_of, record }

const czech_lager = "NAME=Czech Lager,VERSION=1"

test "the user's tables add required fields" with scenarios {
  with_tool(() => {
    scenarios.write_file("met.csv", "record,type,field\nMASH_STEP,Temperature,RAMP_TIME\n")
    scenarios.write_file("unmet.csv", "record,type,field\nHOP,Dry Hop,FORM\n")
    expect run_command("--require met.csv ale.xml") == run_command("ale.xml")
    tables = each("-r unmet.csv -r met.csv", "-r met.csv -r unmet.csv")
    expect run_command("{tables} ale.xml") == rejection([
      `ale.xml:46: hop 2 "East Kent Goldings": FORM is missing (required when USE is Dry Hop)`,
      `ale.xml:3: recipe 1 "Towpath Pale Ale" is rejected: 1 problem`,
    ])
  })
}

test "a rule for a STYLE, or for a hop's TYPE, passes what has none" with scenarios {
  input = file_of([
    all_grain("NAME=Untyped hop"),
    all_grain("NAME=Bittering hop", hop: "TYPE=Bittering"),
    all_grain("NAME=No category", more: record("STYLE", czech_lager)),
  ])
  rejected = rejection([
    `-:1: hop 1 "Fuggle": BETA is missing (required when TYPE is Bittering)`,
    `-:1: recipe 2 "Bittering hop" is rejected: 1 problem`,
    `-:1: style "Czech Lager": CATEGORY is missing (required of every style)`,
    `-:1: recipe 3 "No category" is rejected: 1 problem`,
  ])
  with_tool(() => {
    scenarios.write_file("club.csv", "record,type,field\nSTYLE,*,CATEGORY\nHOP,Bittering,BETA\n")
    expect run_command("--require club.csv -", input: input)
      == CommandResult { ..rejected, stdout: all_grain_sheet("Untyped hop") }
  })
}

test "a table can ask for a STYLE, and a blank one doesn't count" with scenarios {
  input = file_of([
    all_grain("NAME=No style"),
    all_grain("NAME=Blank style", more: "<STYLE><NAME/></STYLE>"),
    all_grain("NAME=Pilsner", more: record("STYLE", czech_lager)),
  ])
  rejected = rejection([
    `-:1: recipe 1 "No style": STYLE is missing (required of every recipe)`,
    `-:1: recipe 1 "No style" is rejected: 1 problem`,
    `-:1: recipe 2 "Blank style": STYLE is missing (required of every recipe)`,
    `-:1: recipe 2 "Blank style" is rejected: 1 problem`,
  ])
  stdout = all_grain_sheet("Pilsner", [Text("Style       Czech Lager")] + all_grain_summary)
  with_tool(() => {
    scenarios.write_file("club.csv", "record,type,field\nRECIPE,*,STYLE\n")
    expect run_command("--require club.csv -", input: input) == CommandResult { ..rejected, stdout }
  })
}

test "nothing is checked if a table can't be used" with scenarios {
  with_tool(() => {
    scenarios.write_file("t.csv", "record,type,field\nHOP,Aroma,FORM\n")
    expect run_command("-r t.csv ale.xml") == CommandResult {
      exit_code: 2,
      stderr: "t.csv:2: \"Aroma\" is ambiguous: write USE=Aroma or TYPE=Aroma\n",
    }

    expect run_command("-r x ale.xml")
      == CommandResult { exit_code: 2, stderr: "beercheck: \"x\": no such file or folder\n" }
  })
}
