// Which fields a record has to have, given the type that it declares.
import ./records { Kind, Record }

// A declared type, such as a USE of "Dry Hop".
pub data Type { tag: Text, choice: Text }

// Records of this kind need the field `tag`. If there's a type, only those that declare it do.
pub data Requirement { kind: Kind, of_type: Type?, tag: Text }

// What BeerXML 1.0 requires, apart from the exceptions in NOTES.md.
pub const standard: List<Requirement> = [
  of_all(:recipe, ["NAME", "VERSION", "TYPE", "BATCH_SIZE", "BOIL_SIZE", "BOIL_TIME"]),
  of_type(:recipe, "All Grain", ["EFFICIENCY", "MASH"]),
  of_type(:recipe, "Partial Mash", ["EFFICIENCY", "MASH"]),
  of_all(:fermentable, ["NAME", "VERSION", "TYPE", "AMOUNT", "YIELD", "COLOR"]),
  of_all(:hop, ["NAME", "VERSION", "ALPHA", "AMOUNT", "USE", "TIME"]),
  of_all(:yeast, ["NAME", "VERSION", "TYPE", "FORM", "AMOUNT"]),
  of_all(:mash, ["NAME", "VERSION", "GRAIN_TEMP"]),
  of_all(:mash_step, ["NAME", "VERSION", "TYPE", "STEP_TEMP", "STEP_TIME"]),
  of_type(:mash_step, "Infusion", ["INFUSE_AMOUNT"]),
].flat_map(group => group)

fn of_all(kind: Kind, tags: [Str]) -> List<Requirement> {
  tags.map(tag => Requirement { kind, of_type: none, tag })
}

fn of_type(kind: Kind, choice: Str, tags: [Str]) -> List<Requirement> {
  tags.map(tag => Requirement { kind, of_type: Type { tag: "TYPE", choice }, tag })
}

pub spec fn satisfies(record: Record, requirement: Requirement) -> Bool {
  has_type = if requirement.of_type is some(declared) {
    record.declares(declared.tag, declared.choice)
  } else {
    true
  }

  if record.kind == requirement.kind and has_type {
    record.fields.has(requirement.tag)
  } else {
    true
  }
}

fn Requirement.is_unmet_by(self, record: Record) -> Bool {
  if record.kind != @kind or record.fields.has(@tag) { return false }
  declared = @of_type else return true
  record.declares(declared.tag, declared.choice)
}

// Returns one requirement for each field that the record lacks, though several may ask for it.
pub fn unmet(record: Record, requirements: [Requirement]) -> List<Requirement> {
  claim every requirement in requirements {
    satisfies(record, requirement) or any named in result { named.tag == requirement.tag }
  }

  claim every named in result { requirements.has(named) and not satisfies(record, named) }

  var found = List<Requirement>()
  for requirement in requirements {
    if requirement.is_unmet_by(record) and not found.any(each => each.tag == requirement.tag) {
      found.push(requirement)
    }
  }

  found
}
