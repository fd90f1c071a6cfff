// Finds the recipes in a BeerXML document, and the records in each. Nothing is checked here.
import unicode
import ./schema
import ./xml { Element }

// `parent` is the path from a RECIPE to the element that holds this kind of record.
pub table Kind | tag: Str      | noun: Str     | parent: Str?             | is_in_list: Bool {
  recipe       | "RECIPE"      | "recipe"      | none                     | true
  style        | "STYLE"       | "style"       | "RECIPE"                 | false
  fermentable  | "FERMENTABLE" | "fermentable" | "RECIPE/FERMENTABLES"    | true
  hop          | "HOP"         | "hop"         | "RECIPE/HOPS"            | true
  yeast        | "YEAST"       | "yeast"       | "RECIPE/YEASTS"          | true
  mash         | "MASH"        | "mash"        | "RECIPE"                 | false
  mash_step    | "MASH_STEP"   | "mash step"   | "RECIPE/MASH/MASH_STEPS" | true
}

// A field holds text or other elements. It's `conflicting` if it's given twice, unless that's with
// the same text.
pub type Value = text(Text) | nested | conflicting

// `position` counts from 1, among its recipe's records of this kind. `fields` goes by upper-case
// tag and leaves out blank fields, so that a blank field and an absent one are equally missing.
pub data Record { kind: Kind, position: Int, line: Int, fields: Map<Text, Value> }

// An element that looks like a record or a record's field, but is where BeerXML has no such thing.
// To skip it could drop an ingredient, or let an incomplete one through.
pub data Stray { tag: Text, line: Int, parent: Text }

pub data Recipe { header: Record, parts: List<Record> = [], strays: List<Stray> = [] }

// `strays` are those outside any recipe.
pub data Document { recipes: List<Recipe> = [], strays: List<Stray> = [] }

pub fn Kind.from_tag(tag: Str) -> Kind? { Kind.all.first_where(kind => kind.tag == tag) }

// Returns none if the field is missing, or holds something other than one text.
pub fn Record.text(self, tag: Str) -> Str? {
  if @fields.get(tag) is some(:text(text)) { text } else { none }
}

// Returns whether a field holds this choice. Programs differ on case, as in "Dry hop".
pub fn Record.declares(self, tag: Str, choice: Str) -> Bool {
  @text(tag) is some(text) and text.equals_no_case_ascii(choice)
}

// Names the record for a message, as in `hop 2 "Cascade"`.
pub fn Record.label(self) -> Text {
  name = @text("NAME") else return "{@kind.noun}{@ordinal()}"
  "{@kind.noun}{@ordinal()} \"{name}\""
}

fn Record.ordinal(self) -> Text {
  if @kind.is_in_list { " {@position}" } else { "" }
}

pub fn Recipe.parts_of(self, kind: Kind) -> List<Record> {
  @parts.filter(part => part.kind == kind)
}

// The root is RECIPES or a lone RECIPE. A document with any other root has no recipes.
pub fn read_document(root: Element) -> Document {
  var document = Document {}
  match root.name.upper_ascii() {
    "RECIPE" => document.recipes.push(read_recipe(root, 1))
    "RECIPES" => for child in root.children {
      tag = child.name.upper_ascii()
      if tag == "RECIPE" {
        document.recipes.push(read_recipe(child, document.recipes.size + 1))
      } else if is_stray(child, tag, "RECIPES") {
        document.strays.push(Stray { tag, line: child.line, parent: "RECIPES" })
      }
    }
    else => {}
  }

  document
}

fn read_recipe(element: Element, position: Int) -> Recipe {
  var recipe = Recipe { header: read_record(element, :recipe, position) }
  var counts = Map<Kind, Int>()
  recipe.collect(element, "RECIPE", edit counts)
  recipe
}

// Adds the records and the strays at any depth below `parent`, whose path is `path`.
fn Recipe.collect(edit self, parent: Element, path: Str, edit counts: Map<Kind, Int>) {
  parent_tag = parent.name.upper_ascii()
  for child in parent.children {
    tag = child.name.upper_ascii()
    if kind_of(child) is some(known) and known.parent == path {
      counts.increment(known)
      @parts.push(read_record(child, known, counts[known]))
    } else if is_stray(child, tag, parent_tag) {
      @strays.push(Stray { tag, line: child.line, parent: parent_tag })
      continue
    }

    if not child.children.is_empty() { @collect(child, "{path}/{tag}", edit counts) }
  }
}

// Returns whether an element that isn't one of its parent's records has to be reported.
fn is_stray(element: Element, tag: Str, parent_tag: Str) -> Bool {
  kind_of(element) is not none or match parent_tag {
    "RECIPES" | "FERMENTABLES" | "HOPS" | "YEASTS" | "MASH_STEPS" => {
      not element.children.is_empty() or (schema.is_field(tag) and element.has_text())
    }
    // These are left when a record has lost its list's tags too. Other fields, such as COLOR, could
    // be a program's own additions to a recipe.
    "RECIPE" | "MASH" => {
      tag is "AMOUNT" | "ALPHA" | "STEP_TEMP" | "STEP_TIME" | "INFUSE_AMOUNT" and element.has_text()
    }
    else => false
  }
}

// A blank MASH says that there's no mash, but an empty <HOP/> is a hop that lacks everything.
fn kind_of(element: Element) -> Kind? {
  kind = try Kind.from_tag(element.name.upper_ascii())
  is_filled_in = not element.children.is_empty() and element.has_text()
  if kind.is_in_list or is_filled_in { kind } else { none }
}

fn read_record(element: Element, kind: Kind, position: Int) -> Record {
  var fields = Map<Text, Value>()
  for child in element.children {
    if not child.has_text() { continue }
    tag = child.name.upper_ascii()
    value: Value = if child.children.is_empty() { :text(unicode.trim(child.text)) } else { :nested }
    conflicts = fields.get(tag) is some(earlier) and (earlier != value or value is :nested)
    fields[tag] = if conflicts { :conflicting } else { value }
  }

  Record { kind, position, line: element.line, fields }
}
