// Runs the command with --require, and the user's tables of further required fields.
import server/scenarios { CommandResult, run_command }
import /src/main { rejection, with_tool }

test "the user's tables add required fields" with scenarios {
  with_tool(() => {
    scenarios.write_file("met.csv", "record,type,field\nMASH_STEP,Temperature,RAMP_TIME\n")
    scenarios.write_file("unmet.csv", "record,type,field\nHOP,Dry Hop,FORM\n")
    expect run_command("--require met.csv ale.xml") == run_command("ale.xml")
    tables = each("-r unmet.csv -r met.csv", "-r met.csv -r unmet.csv")
    expect run_command("{tables} ale.xml") == rejection([
      `ale.xml:46: hop 2 "East Kent Goldings": FORM is missing (required when USE is Dry Hop)`,
      `ale.xml:3: recipe 1 "Towpath Pale Ale" is rejected: 1 problem`,
    ])
  })
}

test "nothing is checked if a table can't be used" with scenarios {
  with_tool(() => {
    scenarios.write_file("t.csv", "record,type,field\nHOP,Aroma,FORM\n")
    expect run_command("-r t.csv ale.xml") == CommandResult {
      exit_code: 2,
      stderr: "t.csv:2: \"Aroma\" is ambiguous: write USE=Aroma or TYPE=Aroma\n",
    }

    expect run_command("-r x ale.xml")
      == CommandResult { exit_code: 2, stderr: "beercheck: \"x\": no such file or folder\n" }
  })
}
