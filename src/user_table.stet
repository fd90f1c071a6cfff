// Reads the user's table of further required fields, which is CSV:
//
//     record,type,field
//     HOP,Dry Hop,FORM
//
// A row that no record could match is refused, because it would silently check nothing.
import csv
import ./encoding
import ./records { Kind }
import ./requirements { Requirement, Type }
import ./schema
import ./xml

pub data Mistake { line: Int, message: Text }

pub fn parse(contents: [u8]) -> List<Requirement> {
  text = encoding.decode(contents) else fail Mistake { line: 1, message: "this isn't UTF-8 text" }
  parse_rows(text) catch csv.ParseError(e) {
    fail Mistake { line: e.line, message: "this isn't valid CSV: {e.kind.message()}" }
  }
}

fn parse_rows(text: Str) -> List<Requirement> {
  // No row is skipped: each one below the header gives a requirement, or the table is refused.
  claim if succeeds {
    result.size + 1 == csv.table_of(csv.without_bom(text, true), ',').size
  }

  var rows = csv.named_reader(text, ',')
  if rows.names.map(name => name.trim().lower_ascii()) != ["record", "type", "field"] {
    fail Mistake { line: 1, message: "the first row has to be record,type,field" }
  }

  var found = List<Requirement>()
  while rows.next() {
    [record, type_name, field] = rows.row else panic("a row is as wide as the header")
    kind = parse_kind(record.trim(), rows.line)
    of_type = parse_type(kind, type_name.trim(), rows.line)
    tag = field.trim().upper_ascii()
    if not xml.is_name(tag) {
      fail Mistake {
        line: rows.line,
        message: "\"{field}\" isn't a field's tag, such as RAMP_TIME",
      }
    }

    found.push(Requirement { kind, of_type, tag })
  }

  found
}

fn parse_kind(name: Str, line: Int) -> Kind {
  if Kind.from_tag(name.upper_ascii().replace(" ", "_")) is some(kind) { return kind }
  known = Kind.all.map(kind => kind.tag).join(", ")
  fail Mistake { line, message: "\"{name}\" isn't a record: use one of {known}" }
}

// Reads "Dry Hop" or "USE=Dry Hop". Returns none for "*", which is every record of the kind.
fn parse_type(kind: Kind, name: Str, line: Int) -> Type? {
  if name == "*" { return none }
  types = types_of(kind)
  matching = types.filter(each => is_called(each, name))
  if matching is [only] { return only }

  message = if matching.is_empty() {
    known = types.map(full_name) + ["*"]
    "\"{name}\" isn't a type of {kind.noun}: use one of {known.join(", ")}"
  } else {
    "\"{name}\" is ambiguous: write {matching.map(full_name).join(" or ")}"
  }

  fail Mistake { line, message }
}

fn types_of(kind: Kind) -> List<Type> {
  var types = List<Type>()
  for tag in schema.type_tags {
    if schema.format_of(kind, tag) is some(:choice(choices)) {
      types.append(choices.map(choice => Type { tag, choice }))
    }
  }

  types
}

fn is_called(declared: Type, name: Str) -> Bool {
  (tag, some(choice)) = name.cut('=') else return declared.choice.equals_no_case_ascii(name)
  declared.tag.equals_no_case_ascii(tag.trim())
    and declared.choice.equals_no_case_ascii(choice.trim())
}

fn full_name(declared: Type) -> Text { "{declared.tag}={declared.choice}" }
