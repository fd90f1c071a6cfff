// Finds the recipes in a BeerXML document, and the records in each. Nothing is checked here.
import unicode
import ./omissions { Omission }
import ./schema
import ./xml { Element }

part proofs/records

// `parent` is the path from a RECIPE to the element that holds this kind of record.
pub table Kind | tag: Str      | noun: Str     | parent: Str?             | is_in_list: Bool {
  recipe       | "RECIPE"      | "recipe"      | none                     | true
  style        | "STYLE"       | "style"       | "RECIPE"                 | false
  fermentable  | "FERMENTABLE" | "fermentable" | "RECIPE/FERMENTABLES"    | true
  hop          | "HOP"         | "hop"         | "RECIPE/HOPS"            | true
  yeast        | "YEAST"       | "yeast"       | "RECIPE/YEASTS"          | true
  mash         | "MASH"        | "mash"        | "RECIPE"                 | false
  mash_step    | "MASH_STEP"   | "mash step"   | "RECIPE/MASH/MASH_STEPS" | true
}

// A field holds text or other elements. It's `conflicting` if it's given twice, unless that's with
// the same text.
pub type Value = text(Text) | nested | conflicting

// `position` counts from 1, among its recipe's records of this kind. `fields` goes by upper-case
// tag and leaves out blank fields, so that a blank field and an absent one are equally missing.
pub data Record { kind: Kind, position: Int, line: Int, fields: Map<Text, Value> }

// An element that looks like a record or a record's field, but is where BeerXML has no such thing.
// To skip it could drop an ingredient, or let an incomplete one through. `resembles` is the kind
// of item that it seems to be, if its tag says otherwise.
pub data Stray { tag: Text, line: Int, parent: Text, resembles: Kind? = none }

pub data Recipe {
  header: Record,
  parts: List<Record> = [],
  strays: List<Stray> = [],
  omitted: List<Omission>,
}

// `strays` are those outside any recipe.
pub data Document { recipes: List<Recipe> = [], strays: List<Stray> = [] }

pub fn Kind.from_tag(tag: Str) -> Kind? { Kind.all.first_where(kind => kind.tag == tag) }

// Returns none if the field is missing, or holds something other than one text.
pub fn Record.text(self, tag: Str) -> Str? {
  if @fields.get(tag) is some(:text(text)) { text } else { none }
}

// Returns whether a field holds this choice. Programs differ on case, as in "Dry hop".
pub fn Record.declares(self, tag: Str, choice: Str) -> Bool {
  claim result
    == (@fields.get(tag) is some(:text(given)) and given.lower_ascii() == choice.lower_ascii())

  @text(tag) is some(text) and text.equals_no_case_ascii(choice)
}

// Names the record for a message, as in `hop 2 "Cascade"`.
pub fn Record.label(self) -> Text {
  name = @text("NAME") else return "{@kind.noun}{@ordinal()}"
  "{@kind.noun}{@ordinal()} \"{name}\""
}

fn Record.ordinal(self) -> Text {
  if @kind.is_in_list { " {@position}" } else { "" }
}

pub fn Recipe.parts_of(self, kind: Kind) -> List<Record> {
  @parts.filter(part => part.kind == kind)
}

// The root is RECIPES or a lone RECIPE. A document with any other root has no recipes.
pub fn read_document(root: Element) -> Document {
  // Each RECIPE element gives one recipe, in the file's order.
  claim result.recipes.size == recipes_in(root).size
  claim every at, element in recipes_in(root) { is_all_of(result.recipes[at], element) }

  // Whatever is or holds a record outside any recipe is a stray.
  claim if root.name.upper_ascii() == "RECIPES" {
    every child in root.children {
      if is_outside_recipes(child) {
        any stray in result.strays { stray.line == child.line }
      }
    }
  }

  var document = Document {}
  match root.name.upper_ascii() {
    "RECIPE" => document.recipes.push(read_recipe(root, 1))
    "RECIPES" => for child in root.children {
      tag = child.name.upper_ascii()
      if tag == "RECIPE" {
        document.recipes.push(read_recipe(child, document.recipes.size + 1))
      } else if is_stray(child, kind_of(child), tag, "RECIPES") {
        document.strays.push(Stray { tag, line: child.line, parent: "RECIPES" })
      }
    }
    else => {}
  }

  document
}

fn read_recipe(element: Element, position: Int) -> Recipe {
  claim is_all_of(result, element)

  header = read_record(element, :recipe, position)
  omitted = omissions.found_in(element, header)
  var recipe = Recipe { header, omitted }
  var counts = Map<Kind, Int>()
  recipe.collect(element, "RECIPE", edit counts)
  recipe
}

// Adds the records and the strays at any depth below `parent`, whose path is `path`.
fn Recipe.collect(edit self, parent: Element, path: Str, edit counts: Map<Kind, Int>) {
  spec had = items_of(old @parts)
  claim identical(@header, old @header) and @strays.size >= old @strays.size
  claim if @strays.is_empty() { adds(had, items_of(@parts), items_below(parent)) }
  claim if @strays.is_empty() { not has_loose_field(parent) }

  parent_tag = parent.name.upper_ascii()
  proof adds_nothing(had)
  for at, child in parent.children {
    invariant identical(@header, old @header) and @strays.size >= old @strays.size
    invariant if @strays.is_empty() {
      adds(had, items_of(@parts), items_among(parent.children[..at]))
    }

    invariant if @strays.is_empty() {
      every done in parent.children[..at] {
        not is_loose_in(done, parent) and not has_loose_field(done)
      }
    }

    spec before_child = items_of(@parts)
    tag = child.name.upper_ascii()
    kind = kind_of(child)
    if kind is some(known) and known.parent == path {
      counts.increment(known)
      @parts.push(read_record(child, known, counts[known]))
    } else if kind is none and resemblance(child, tag) is some(resembles) {
      @strays.push(Stray { tag, line: child.line, parent: abridged(parent_tag), resembles })
      continue
    } else if is_stray(child, kind, tag, parent_tag) {
      @strays.push(Stray { tag, line: child.line, parent: abridged(parent_tag) })
      continue
    }

    spec with_child = items_of(@parts)
    prove adds(before_child, with_child, as_item(child))
    if not child.children.is_empty() { @collect(child, path_below(path, tag), edit counts) }
    proof adds_nothing(with_child)
    prove if @strays.is_empty() { adds(with_child, items_of(@parts), items_below(child)) }
    proof adds_both(before_child, with_child, items_of(@parts), as_item(child), items_below(child))
    proof adds_both(
      had,
      before_child,
      items_of(@parts),
      items_among(parent.children[..at]),
      as_item(child) + items_below(child),
    )
    proof one_more_child(parent.children, at)
  }
}

// A path that leads to no kind of record is left empty, so that a file can't make it grow.
fn path_below(path: Str, tag: Str) -> Text {
  below = "{path}/{tag}"
  if Kind.all.any(kind => kind.parent is some(parent) and parent.starts_with(below)) {
    below
  } else {
    ""
  }
}

// Each stray repeats its parent's tag, so a very long one is cut short.
fn abridged(tag: Str) -> Text {
  start = tag.first_bytes(60)
  if start == tag { tag } else { "{start}…" }
}

// Returns whether an element that isn't one of its parent's records has to be reported.
fn is_stray(element: Element, kind: Kind?, tag: Str, parent_tag: Str) -> Bool {
  kind is not none or match parent_tag {
    "RECIPES" | "FERMENTABLES" | "HOPS" | "YEASTS" | "MASH_STEPS" => {
      not element.children.is_empty() or (schema.is_field(tag) and element.has_text())
    }
    // These are left when a record has lost its list's tags too. Other fields, such as COLOR, could
    // be a program's own additions to a recipe.
    "RECIPE" | "MASH" => {
      tag is "AMOUNT" | "ALPHA" | "STEP_TEMP" | "STEP_TIME" | "INFUSE_AMOUNT" and element.has_text()
    }
    else => false
  }
}

// BeerXML lets programs add elements, so a misspelled item can only be told by what it holds.
fn resemblance(element: Element, tag: Str) -> Kind? {
  // A MISC is much like a hop, and a list's loose fields are reported one by one.
  is_known = tag is "MISC" | "FERMENTABLES" | "HOPS" | "YEASTS" | "MASH_STEPS"
  if is_known or element.children.is_empty() { return none }
  [Kind.fermentable, :hop, :yeast, :mash_step].first_where(kind => looks_like(element, kind))
}

// It takes three of an item's numbers, or a type that it could declare and one more type or number.
fn looks_like(element: Element, kind: Kind) -> Bool {
  var types = Set<Text>(), numbers = Set<Text>()
  for child in element.children {
    tag = child.name.upper_ascii()
    text = unicode.trim(child.text)
    match schema.format_of(kind, tag) {
      some(:quantity(_)) if not text.is_empty() => numbers.add(tag)
      some(:choice(choices)) if schema.type_tags.has(tag) => {
        if choices.any(choice => choice.equals_no_case_ascii(text)) { types.add(tag) }
      }
      else => {}
    }
  }

  types.size + numbers.size >= if types.is_empty() { 3 } else { 2 }
}

// A blank MASH says that there's no mash, but an empty <HOP/> is a hop that lacks everything.
fn kind_of(element: Element) -> Kind? {
  kind = try Kind.from_tag(element.name.upper_ascii())
  is_filled_in = not element.children.is_empty() and element.has_text()
  if kind.is_in_list or is_filled_in { kind } else { none }
}

fn read_record(element: Element, kind: Kind, position: Int) -> Record {
  claim result.kind == kind and is_read_from(result, element)

  var fields = Map<Text, Value>()
  for at, child in element.children {
    invariant are_fields_of(fields, element.children[..at])

    if not child.has_text() { continue }
    tag = child.name.upper_ascii()
    value: Value = if child.children.is_empty() { :text(unicode.trim(child.text)) } else { :nested }
    conflicts = fields.get(tag) is some(earlier) and (earlier != value or value is :nested)
    fields[tag] = if conflicts { :conflicting } else { value }
  }

  Record { kind, position, line: element.line, fields }
}

// The rest of this file defines the terms that its claims use.

spec fn recipes_in(root: Element) -> [Element] {
  if root.name.upper_ascii() == "RECIPE" { return [root] }
  if root.name.upper_ascii() != "RECIPES" { return [] }
  root.children.filter(child => child.name.upper_ascii() == "RECIPE")
}

spec fn is_outside_recipes(child: Element) -> Bool {
  child.name.upper_ascii() != "RECIPE" and (item_kind(child) is not none or child.children.size > 0)
}

// Unless the recipe has a stray, which rejects it, it has each item that's anywhere inside the
// element, once and in order, and no item has lost its own tags.
spec fn is_all_of(recipe: Recipe, element: Element) -> Bool {
  recipe.header.kind == :recipe
    and is_read_from(recipe.header, element)
    and (recipe.strays.size > 0 or are_read_from(items_of(recipe.parts), items_below(element)))
    and (recipe.strays.size > 0 or not has_loose_field(element))
}

// An item is a grain, a hop, a yeast or a mash step. This doesn't use the table of kinds, so that a
// slip there is caught.
spec fn item_kind(element: Element) -> Kind? {
  match element.name.upper_ascii() {
    "FERMENTABLE" => :fermentable
    "HOP" => :hop
    "YEAST" => :yeast
    "MASH_STEP" => :mash_step
    else => none
  }
}

spec fn items_below(parent: Element) -> [Element] {
  parent.children.flat_map(child => as_item(child) + items_below(child))
}

spec fn as_item(element: Element) -> [Element] {
  if item_kind(element) is none { [] } else { [element] }
}

spec fn items_of(parts: [Record]) -> [Record] {
  parts.filter(part => part.kind is :fermentable | :hop | :yeast | :mash_step)
}

spec fn are_read_from(items: [Record], elements: [Element]) -> Bool {
  items.size == elements.size and every at, item in items {
    item_kind(elements[at]) == item.kind and is_read_from(item, elements[at])
  }
}

// The record has just those of the element's fields that aren't blank, and each text is the file's.
spec fn is_read_from(record: Record, element: Element) -> Bool {
  opaque
  record.line == element.line and are_fields_of(record.fields, element.children)
}

spec fn are_fields_of(fields: Map<Text, Value>, children: [Element]) -> Bool {
  (every child in children {
    if child.has_text() { holds(fields, child) }
  })
    and every tag, _ in fields {
      any child in children { child.name.upper_ascii() == tag and child.has_text() }
    }
}

spec fn holds(fields: Map<Text, Value>, child: Element) -> Bool {
  match fields.get(child.name.upper_ascii()) {
    none => false
    some(:text(text)) => text == unicode.trim(child.text)
    some(:nested | :conflicting) => true
  }
}

// Whether a list at any depth directly holds a field that an item can't do without.
spec fn has_loose_field(parent: Element) -> Bool {
  parent.children.any(child => is_loose_in(child, parent) or has_loose_field(child))
}

spec fn is_loose_in(child: Element, parent: Element) -> Bool {
  tag = child.name.upper_ascii()
  is_needed = tag is "NAME" | "TYPE" | "AMOUNT" | "ALPHA" | "USE" | "TIME"
    or tag is "STEP_TEMP" | "STEP_TIME" | "INFUSE_AMOUNT"
  parent.name.upper_ascii() is "FERMENTABLES" | "HOPS" | "YEASTS" | "MASH_STEPS"
    and is_needed
    and child.has_text()
}
