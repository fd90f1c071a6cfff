// Decides whether a recipe is accepted, and says what's wrong with one that isn't.
import ./records { Recipe, Record, Stray }
import ./requirements { Requirement }
import ./schema

// Only `judge` makes one of these, and only these can be printed.
pub type Accepted { pub readonly recipe: Recipe }

pub type Verdict = accepted(Accepted) | rejected(List<Problem>)

// `subject` names the record or the element that begins on `line`.
pub data Problem { line: Int, subject: Text, fault: Fault }

pub type Fault =
  | missing(Requirement)
  | invalid(tag: Text, objection: Text)
  | misplaced(parent: Text)

// `further` has the user's requirements, which add to the standard ones.
pub fn judge(take recipe: Recipe, further: [Requirement]) -> Verdict {
  all = requirements.standard + further
  var problems = problems_of(recipe.header, all)
  for part in recipe.parts { problems.append(problems_of(part, all)) }
  problems.append(recipe.strays.map(stray_problem))
  if problems.is_empty() { :accepted(Accepted { recipe }) } else { :rejected(problems) }
}

pub fn stray_problem(stray: Stray) -> Problem {
  Problem { line: stray.line, subject: "<{stray.tag}>", fault: :misplaced(stray.parent) }
}

fn problems_of(record: Record, all: [Requirement]) -> List<Problem> {
  missing = requirements.unmet(record, all).map(requirement => Fault.missing(requirement))
  (missing + invalid_fields(record)).map(fault => {
    Problem { line: record.line, subject: record.label(), fault }
  })
}

fn invalid_fields(record: Record) -> List<Fault> {
  record.fields.filter_map((tag, value) => {
    format = try schema.format_in(record, tag)
    Fault.invalid(tag, try format.objection(value))
  })
}

pub fn Problem.message(self) -> Text {
  match @fault {
    :missing(requirement) => {
      reason = if requirement.of_type is some(declared) {
        "when {declared.tag} is {declared.choice}"
      } else {
        "of every {requirement.kind.noun}"
      }

      "{@subject}: {requirement.tag} is missing (required {reason})"
    }
    :invalid(tag, objection) => "{@subject}: {tag} {objection}"
    :misplaced(parent) => "{@subject} doesn't belong inside <{parent}>"
  }
}
