import ./checker
import ./criteria { Criteria }
import ./samples { changed, listed, mash_with }

fn complaint(text: Str) -> Text {
  _ = parse(text) catch e { return "{e.line}: {e.message}" }
  "accepted"
}

fn missing_tags(rows: Str, body: Str) -> List<Text> {
  further = parse("record,type,field\n{rows}")
  verdict = checker.judge(samples.recipe(body), Criteria { further })
  :rejected(problems) = verdict else return []
  problems.map(problem => if problem.fault is :missing(rule) {
    rule.tag
  } else {
    problem.message()
  })
}

test "each row is a requirement, whatever its case and spacing" {
  expect parse("\u{feff}Record, Type, Field\r\nmash step, decoction ,ramp_time\r\n\r\nHOP,*,ORIGIN")
    == [
      Requirement {
        kind: :mash_step,
        of_type: Type { tag: "TYPE", choice: "Decoction" },
        tag: "RAMP_TIME",
      },
      Requirement { kind: :hop, of_type: none, tag: "ORIGIN" },
    ]
}

test "a row applies to its type, and to no other" {
  rows = "HOP,Dry Hop,FORM\nHOP,USE=Aroma,BETA\nHOP,type = aroma,HSI\nHOP,Leaf,ORIGIN"
  expect missing_tags(rows, listed("HOP", [samples.hop])).is_empty()
  expect missing_tags(rows, listed("HOP", [changed(samples.hop, "USE", "Dry Hop")])) == ["FORM"]
  expect missing_tags(rows, listed("HOP", [changed(samples.hop, "USE", "Aroma")])) == ["BETA"]
  expect missing_tags(rows, listed("HOP", ["{samples.hop},TYPE=Aroma,FORM=Leaf"]))
    == ["HSI", "ORIGIN"]
}

test "a row can ask for a field that BeerXML doesn't have" {
  rows = "MASH_STEP,Infusion,INFUSE_TEMP"
  expect missing_tags(rows, mash_with([samples.step])) == ["INFUSE_TEMP"]
  expect missing_tags(rows, mash_with(["{samples.step},INFUSE_TEMP=74 C"])).is_empty()
}

test "the standard's fields are still required, and are named once" {
  rows = each("", "MASH_STEP,*,INFUSE_AMOUNT\nMASH_STEP,Infusion,INFUSE_AMOUNT")
  expect missing_tags(rows, mash_with([changed(samples.step, "INFUSE_AMOUNT", none)]))
    == ["INFUSE_AMOUNT"]
}

test "a mistake in the table is refused, with its line" {
  header = "record,type,field\n\n"
  expect complaint(each("", "HOP,*,FORM")) == "1: the first row has to be record,type,field"
  expect complaint("{header}HOP,*").starts_with("3: this isn't valid CSV: ")
  expect complaint("{header}WATER,*,PH")
    .starts_with(`3: "WATER" isn't a record: use one of RECIPE, `)
  expect complaint("{header}MASH_STEP,Boil,PH")
    == `3: "Boil" isn't a type of mash step: use one of TYPE=Infusion, TYPE=Temperature, TYPE=Decoction, *`
  expect complaint("{header}HOP,,FORM").starts_with(`3: "" isn't a type of hop`)
  expect complaint("{header}HOP,TYPE=Boil,FORM").starts_with(`3: "TYPE=Boil" isn't a type of hop`)
  expect complaint("{header}HOP,Aroma,FORM")
    == `3: "Aroma" is ambiguous: write USE=Aroma or TYPE=Aroma`
  expect complaint("{header}HOP,*,FORM BETA")
    == `3: "FORM BETA" isn't a field's tag, such as RAMP_TIME`
}

test "a table that isn't text is refused" {
  expect parse(concat(["record,type,field\nHOP,*,F", [0xf6]])) fails Mistake { line: 1, .. }
}
