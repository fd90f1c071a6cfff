import ./xml

fn document(text: Str) -> Document { read_document(xml.parse(text)) }

fn recipe(body: Str) -> Recipe {
  document("<RECIPES><RECIPE>{body}</RECIPE></RECIPES>").recipes[0]
}

fn strays(body: Str) -> List<Text> {
  recipe(body).strays.map(stray => "{stray.parent}/{stray.tag}")
}

test "records are found in order, and numbered by kind" {
  found = recipe(
    "<HOPS><HOP><NAME> Saaz </NAME></HOP><hop/></HOPS><STYLE/>"
      + "<MASH><MASH_STEPS><MASH_STEP><NAME>Rest</NAME></MASH_STEP></MASH_STEPS></MASH>"
  )
  expect found.parts.map(part => part.label())
    == [`hop 1 "Saaz"`, "hop 2", "mash", `mash step 1 "Rest"`]
  expect found.strays.is_empty()
}

test "a blank field is missing" {
  field = each("<OG/>", "<OG> \n</OG>", "<OG>&#160;</OG>", "<OG><!-- 1 --></OG>", "<OG><A/></OG>")
  expect recipe(field).header.fields.is_empty()
}

test "a field that's given twice has to agree with itself" {
  expect recipe("<OG>1</OG><OG/><OG>1</OG>").header.text("OG") == "1"
  expect recipe("<OG>1</OG><OG>2</OG><OG>2</OG>").header.fields["OG"] == :conflicting
  expect recipe("<MASH><PH>5</PH></MASH>".repeat(2)).header.fields["MASH"] == :conflicting
}

test "a record that's out of place isn't skipped" {
  expect strays("<HOP/>") == ["RECIPE/HOP"]
  expect strays("<MASH><MASH_STEP/></MASH>") == ["MASH/MASH_STEP"]
  expect strays("<MASH_STEPS><MASH_STEP/></MASH_STEPS>") == ["MASH_STEPS/MASH_STEP"]
  expect strays("<HOPS><HOP><HOP/></HOP></HOPS>") == ["HOP/HOP"]
  expect strays("<HOPS><HOPP><NAME>Saaz</NAME></HOPP></HOPS>") == ["HOPS/HOPP"]
  expect strays("<WATERS><WATER><NAME>Burton</NAME></WATER></WATERS>").is_empty()
  expect document("<RECIPES><HOPS><HOP/></HOPS></RECIPES>").strays.size == 1
}

test "a field that stands directly in a list isn't skipped" {
  list = each("FERMENTABLES", "HOPS", "YEASTS", "MASH_STEPS")
  loose = "<{list}><name>Saaz</name></{list}>"
  expect strays(each(loose, "<MASH>{loose}</MASH>")) == ["{list}/NAME"]
  expect strays("<HOPS><HOP/><TIME>5</TIME><HOP/><YIELD>80</YIELD></HOPS>")
    == ["HOPS/TIME", "HOPS/YIELD"]
  expect strays("<YEASTS><YEAST/><ADD_TO_SECONDARY>TRUE</ADD_TO_SECONDARY></YEASTS>")
    == ["YEASTS/ADD_TO_SECONDARY"]
}

test "a list may hold a blank field, or an unknown one" {
  expect strays("<HOPS><NAME> </NAME><COUNT>1</COUNT><HOP/></HOPS>").is_empty()
}

test "a record that has lost its list's tags too isn't skipped" {
  tag = each("AMOUNT", "ALPHA", "STEP_TEMP", "STEP_TIME", "INFUSE_AMOUNT")
  expect strays("<{tag}>5</{tag}>") == ["RECIPE/{tag}"]
  expect strays("<MASH><{tag}>5</{tag}></MASH>") == ["MASH/{tag}"]
  expect strays("<{tag}/><COLOR>8</COLOR><MISCS><MISC><AMOUNT>1</AMOUNT></MISC></MISCS>").is_empty()
}

test "the root is a list of recipes, or one" {
  expect document("<RECIPES><RECIPE/><RECIPE/></RECIPES>").recipes.map(r => r.header.label())
    == ["recipe 1", "recipe 2"]
  expect document("<RECIPE/>").recipes.size == 1
  expect document("<HOPS><HOP/></HOPS>").recipes.is_empty()
}
