// Lays out an accepted recipe for the brewer to read.
import printf
import unicode { Align }
import unicode/wrapping
import ./checker { Accepted }
import ./number { Number }
import ./records { Kind, Recipe, Record }
import ./scaling { Scaling }
import ./schema
import ./units { Measure, System }

const notes_width = 76.0
const max_aligned_bytes = 200

// A field and its heading.
type Column = (Str, Str)

// How a sheet's quantities are shown.
data View { scaling: Scaling, system: System }

const summary: [Column] = [
  ("TYPE", "Type"),
  ("BREWER", "Brewer"),
  ("BATCH_SIZE", "Batch size"),
  ("BOIL_SIZE", "Boil size"),
  ("BOIL_TIME", "Boil time"),
  ("EFFICIENCY", "Efficiency"),
  ("OG", "Original gravity"),
  ("FG", "Final gravity"),
]

const mash_summary: [Column] = [
  ("NAME", "Profile"),
  ("GRAIN_TEMP", "Grain temperature"),
  ("SPARGE_TEMP", "Sparge temperature"),
]

const fermentable_columns: [Column] = [
  ("NAME", "Name"),
  ("AMOUNT", "Amount"),
  ("TYPE", "Type"),
  ("YIELD", "Yield"),
  ("COLOR", "Color"),
  ("ADD_AFTER_BOIL", "After boil"),
]

const hop_columns: [Column] = [
  ("NAME", "Name"),
  ("AMOUNT", "Amount"),
  ("USE", "Use"),
  ("TIME", "Time"),
  ("ALPHA", "Alpha"),
  ("BETA", "Beta"),
  ("TYPE", "Type"),
  ("FORM", "Form"),
  ("ORIGIN", "Origin"),
]

const yeast_columns: [Column] = [
  ("NAME", "Name"),
  ("AMOUNT", "Amount"),
  ("TYPE", "Type"),
  ("FORM", "Form"),
  ("LABORATORY", "Lab"),
  ("PRODUCT_ID", "Product"),
  ("ATTENUATION", "Attenuation"),
  ("MIN_TEMPERATURE", "Min"),
  ("MAX_TEMPERATURE", "Max"),
  ("ADD_TO_SECONDARY", "Secondary"),
]

const step_columns: [Column] = [
  ("NAME", "Name"),
  ("TYPE", "Type"),
  ("STEP_TEMP", "Temperature"),
  ("STEP_TIME", "Time"),
  ("INFUSE_AMOUNT", "Add water"),
  ("RAMP_TIME", "Ramp"),
  ("END_TEMP", "End"),
]

pub fn render(accepted: Accepted, system: System) -> Text {
  // Every number on the sheet is scaled as this recipe is to be.
  claim before shown(_, _, used) { used.scaling == accepted.scaling }
  claim before lines_under(_, used) { used.scaling == accepted.scaling }

  recipe = accepted.recipe
  view = View { scaling: accepted.scaling, system }
  name = shown(recipe.header, "NAME", view) else panic("an accepted recipe has a name")
  title = printf.replace_control_chars(name)
  style = facts(recipe.parts_of(:style), [("NAME", "Style")], view)
  overview = style + facts([recipe.header], summary, view)
  [
    "{title}\n{"=".repeat(unicode.display_width(title))}\n{unicode.format_table(overview, [])}",
    section("Fermentables", listing(recipe, :fermentable, fermentable_columns, view)),
    section("Hops", listing(recipe, :hop, hop_columns, view)),
    section("Yeast", listing(recipe, :yeast, yeast_columns, view)),
    section("Mash", unicode.format_table(facts(recipe.parts_of(:mash), mash_summary, view), [])),
    section("Mash steps", listing(recipe, :mash_step, step_columns, view)),
    section("Notes", notes(recipe.header)),
    omissions_line(recipe),
  ]
    .filter(part => not part.is_empty())
    .join("\n")
}

// Returns a field as the brewer reads it, or none if the record doesn't have it.
fn shown(record: Record, tag: Str, view: View) -> Text? {
  claim (result is none) == (record.text(tag) is none)
  claim if result is some(cell) { is_true_to(cell, record, tag, view) }

  text = try record.text(tag)
  match schema.format_in(record, tag) {
    some(:quantity(measure)) => {
      stored = Number.read(text) else panic("an accepted recipe's numbers can be read")
      measure.show(view.scaling.apply(record, tag, stored), view.system)
    }
    some(:choice(choices)) => {
      choices.first_where(choice => choice.equals_no_case_ascii(text))
        else panic("an accepted recipe's choices are known")
    }
    some(:text) => unicode.words(text).join(" ")
    some(:records) | none => panic("{tag} isn't a value in the schema")
  }
}

// If the field is a quantity, the cell gives the number that's stored there, once it's scaled.
spec fn is_true_to(cell: Str, record: Record, tag: Str, view: View) -> Bool {
  opaque
  stored_in = schema.stored_in(record, tag) else return true
  text = record.text(tag) else return false
  Number.read(text) is some(stored)
    and units.is_faithful(cell, view.scaling.apply(record, tag, stored), stored_in, view.system)
}

// Returns a heading and a value for each of these fields that's given.
fn facts(records: [Record], columns: [Column], view: View) -> List<List<Text>> {
  // Each line gives a value that the file has, or says how that was scaled, so a missing one is
  // never a zero.
  claim every row in result {
    any record in records {
      any column in columns {
        is_fact_of(row, record, column, view)
          or (record.fields.has(column.0) and is_line_under(row, column.0, view))
      }
    }
  }

  var rows = List<List<Text>>()
  for record in records {
    for (tag, heading) in columns {
      if shown(record, tag, view) is some(value) {
        rows.push([heading, value])
        rows.append(lines_under(tag, view))
      }
    }
  }

  rows
}

// Returns the lines of the summary that say what a field was scaled from.
fn lines_under(tag: Str, view: View) -> List<List<Text>> {
  claim every row in result { is_line_under(row, tag, view) }

  if tag == "BATCH_SIZE" and view.scaling.batch is some(batch) {
    [
      ["Scaled from", Measure.large_volume.show(batch.original, view.system)],
      ["Scale factor", Measure.factor.show(batch.ratio(), view.system)],
    ]
  } else if tag == "EFFICIENCY" and view.scaling.efficiency is some(efficiency) {
    [["Adjusted from", Measure.yield.show(efficiency.original, view.system)]]
  } else {
    []
  }
}

spec fn is_line_under(row: [Text], tag: Str, view: View) -> Bool {
  opaque
  if row.size != 2 { return false }
  match (tag, row[0]) {
    ("BATCH_SIZE", "Scaled from") => view.scaling.batch is some(batch)
      and units.is_faithful(row[1], batch.original, :liters, view.system)
    ("BATCH_SIZE", "Scale factor") => view.scaling.batch is some(batch)
      and units.is_faithful(row[1], batch.wanted.over(batch.original), :ratio, view.system)
    ("EFFICIENCY", "Adjusted from") => view.scaling.efficiency is some(efficiency)
      and units.is_faithful(row[1], efficiency.original, :percent, view.system)
    else => false
  }
}

spec fn is_fact_of(row: [Text], record: Record, column: Column, view: View) -> Bool {
  (tag, heading) = column
  row.size == 2
    and row[0] == heading
    and record.fields.has(tag)
    and is_true_to(row[1], record, tag, view)
}

// A table of records of one kind. A column that none of them fills is left out.
fn listing(recipe: Recipe, kind: Kind, all_columns: [Column], view: View) -> Text {
  // What's laid out has a row for each of the recipe's records of this kind, in order.
  spec wanted = recipe.parts.filter(part => part.kind == kind)
  claim before lay_out(rows, _) {
    rows.size == 1 + wanted.size and every at, record in wanted {
      is_row_of(rows[at + 1], record, filled(all_columns, wanted), view)
    }
  }

  claim wanted.is_empty() or any lay_out returned table { result == table }

  records = recipe.parts_of(kind)
  if records.is_empty() { return "" }
  columns = all_columns.filter(((tag, _)) => records.any(record => record.fields.has(tag)))
  var rows: List<List<Text>> = [columns.map(((_, heading)) => Text(heading))]
  for at, record in records {
    invariant rows.size == 1 + at
    invariant every done in 0..at { is_row_of(rows[done + 1], records[done], columns, view) }

    rows.push(row_of(record, columns, view))
  }

  lay_out(rows, columns.map(((tag, _)) => alignment(kind, tag)))
}

// A table with a very long cell isn't lined up, since every row would be padded to its width.
fn lay_out(rows: [List<Text>], alignments: [Align]) -> Text {
  // Every row is formatted, once and in order: either all together, or each by itself.
  claim result == unicode.format_table(rows, alignments)
    or result == rows.map(row => unicode.format_table([row], [])).join("")

  if rows.all(row => row.all(cell => cell.size <= max_aligned_bytes)) {
    unicode.format_table(rows, alignments)
  } else {
    rows.map(row => unicode.format_table([row], [])).join("")
  }
}

fn row_of(record: Record, columns: [Column], view: View) -> List<Text> {
  claim is_row_of(result, record, columns, view)

  columns.map(((tag, _)) => shown(record, tag, view) else "-")
}

spec fn filled(columns: [Column], records: [Record]) -> [Column] {
  columns.filter(((tag, _)) => records.any(record => record.fields.has(tag)))
}

// A missing value is a dash, and so never a zero.
spec fn is_row_of(row: [Text], record: Record, columns: [Column], view: View) -> Bool {
  opaque
  row.size == columns.size and every at, column in columns {
    if record.text(column.0) is none {
      row[at] == "-"
    } else {
      is_true_to(row[at], record, column.0, view)
    }
  }
}

fn alignment(kind: Kind, tag: Str) -> Align {
  if schema.format_of(kind, tag) is some(:quantity(_)) { :right } else { :left }
}

fn notes(header: Record) -> Text {
  text = header.text("NOTES") else return ""
  lines = text.lines().map(line => printf.replace_control_chars(unicode.words(line).join(" ")))
  wrapping
    .at_spaces(lines.join("\n"), notes_width, word => F64(unicode.display_width(word)))
    .join("\n")
}

fn omissions_line(recipe: Recipe) -> Text {
  if recipe.omitted.is_empty() { return "" }
  titles = recipe.omitted.map(omission => omission.title)
  "In the file, but not checked or shown: {titles.join(", ")}.\n"
}

// Returns nothing if there's no body.
fn section(heading: Str, body: Str) -> Text {
  if body.is_empty() { return "" }
  lines = body.lines().map(line => if line.is_empty() { "\n" } else { "  {line}\n" })
  "{heading}\n{lines.join("")}"
}
