// Decides whether a recipe is accepted, and says what's wrong with one that isn't.
import ./criteria { Criteria, asks_no_more, only_numbers_are_excused }
import ./records { Kind, Recipe, Record, Stray }
import ./requirements { Requirement, satisfies }
import ./scaling { Obstacle, Scaling }
import ./schema
import ./target { Target }

// Only `judge` makes one of these, and only these can be printed.
pub type Accepted { pub readonly recipe: Recipe, pub readonly scaling: Scaling }
  claim every part in @recipe.parts { can_be_brewed(part) }

  // No recipe is adjusted from an efficiency below 10% or above 100%.
  claim if @scaling.efficiency is some(change) {
    10 * change.original.bottom() <= change.original.top() <= 100 * change.original.bottom()
  }

// What a brewer can't do without. It's written apart from `requirements.standard`, so that a slip
// there is caught.
spec fn can_be_brewed(record: Record) -> Bool {
  given = record.fields
  match record.kind {
    :hop => given.has("NAME")
      and given.has("ALPHA")
      and given.has("AMOUNT")
      and given.has("USE")
      and given.has("TIME")
    :mash_step => given.has("NAME")
      and given.has("TYPE")
      and given.has("STEP_TEMP")
      and given.has("STEP_TIME")
      and (given.has("INFUSE_AMOUNT") or not record.declares("TYPE", "Infusion"))
    :fermentable | :yeast => given.has("NAME")
    :recipe | :style | :mash => true
  }
}

pub type Verdict = accepted(Accepted) | rejected(List<Problem>)

// `subject` names the record or the element that begins on `line`.
pub data Problem { line: Int, subject: Text, fault: Fault }

pub type Fault =
  | missing(Requirement)
  | invalid(tag: Text, objection: Text)
  | unscalable(Obstacle)
  | misplaced(parent: Text)
  | misspelled(Kind)

pub fn judge(take recipe: Recipe, criteria: Criteria = Criteria {}) -> Verdict {
  spec given = old recipe
  spec rules = criteria.in_force()

  // What's accepted is the recipe that was given, and it meets every requirement.
  claim if result is :accepted(accepted) {
    identical(accepted.recipe, given)
      and is_complete(given.header, rules)
      and every part in given.parts { is_complete(part, rules) }
  }

  // The user's table applies in full, whatever is allowed to be missing.
  claim if result is :accepted(_) {
    is_complete(given.header, criteria.further)
      and every part in given.parts { is_complete(part, criteria.further) }
  }

  // Every ingredient has its amount, unless the brewer can do without that.
  claim if result is :accepted(_) and not criteria.allowed.any(field => field.tag == "AMOUNT") {
    every part in given.parts {
      if part.kind is :fermentable | :yeast { part.fields.has("AMOUNT") }
    }
  }

  // It's scaled from its own size and efficiency, to the brewer's.
  claim if result is :accepted(accepted) { accepted.scaling.is_for(given.header, criteria.target) }

  // A rejection names each missing field of each record.
  claim if result is :rejected(problems) {
    names_gaps(problems, given.header, rules)
      and every part in given.parts { names_gaps(problems, part, rules) }
  }

  // It complains of no gap that's excused.
  claim if result is :rejected(problems) { asks_only_for(problems, rules) }

  // It also names each number that the recipe can't be scaled from.
  claim if result is :rejected(problems) {
    names_unscalable(problems, given.header, criteria.target)
  }

  // Nothing is rejected without cause, and nothing is accepted in spite of one.
  claim (result is :accepted(_)) == is_acceptable(given, criteria)

  all = criteria.rules()
  var problems = problems_of(recipe.header, all) + scaling_problems(recipe.header, criteria.target)
  for at, part in recipe.parts {
    invariant every done in recipe.parts[..at] { names_gaps(problems, done, all) }
    invariant problems.is_empty()
      == (is_sound(recipe.header, all)
        and is_scalable(recipe.header, criteria.target)
        and every done in recipe.parts[..at] { is_sound(done, all) })

    problems.append(problems_of(part, all))
  }

  problems.append(recipe.strays.map(stray_problem))
  if not problems.is_empty() { return :rejected(problems) }
  prove every part in recipe.parts { can_be_brewed(part) } by { rules_are_enough(part, criteria) }

  :accepted(Accepted { scaling: Scaling(recipe.header, criteria.target), recipe })
}

proof fn rules_are_enough(record: Record, criteria: Criteria) {
  claim if is_complete(record, criteria.in_force()) { can_be_brewed(record) }

  only_numbers_are_excused(criteria)
}

pub spec fn is_acceptable(recipe: Recipe, criteria: Criteria) -> Bool {
  opaque
  rules = criteria.in_force()
  recipe.strays.is_empty()
    and is_sound(recipe.header, rules)
    and is_scalable(recipe.header, criteria.target)
    and every part in recipe.parts { is_sound(part, rules) }
}

pub proof fn scaling_lets_nothing_through(recipe: Recipe, criteria: Criteria) {
  claim if is_acceptable(recipe, criteria) {
    is_acceptable(recipe, Criteria { ..criteria, target: Target {} })
  }

  asks_no_more(criteria)
}

// A recipe that's accepted without allowances is accepted with any. By `judge`'s claims and
// `scaling.only_one_is_right`, the same recipe is then printed with the same scaling.
pub proof fn allowances_reject_nothing(recipe: Recipe, criteria: Criteria) {
  claim if is_acceptable(recipe, Criteria { ..criteria, allowed: [] }) {
    is_acceptable(recipe, criteria)
  }

  asks_no_more(criteria)
}

// Whatever is allowed to be missing, no recipe is scaled from a gap.
pub proof fn scaling_has_its_numbers(recipe: Recipe, criteria: Criteria) {
  require recipe.header.kind == :recipe and is_acceptable(recipe, criteria)
  claim if criteria.target.batch is not none { recipe.header.fields.has("BATCH_SIZE") }
  claim if scaling.is_adjusted(recipe.header, criteria.target) {
    recipe.header.fields.has("EFFICIENCY")
  }
}

spec fn is_scalable(header: Record, target: Target) -> Bool {
  scaling.obstacles(header, target).is_empty()
}

spec fn is_complete(record: Record, rules: [Requirement]) -> Bool {
  every rule in rules { satisfies(record, rule) }
}

spec fn is_sound(record: Record, rules: [Requirement]) -> Bool {
  is_complete(record, rules) and invalid_fields(record).is_empty()
}

spec fn names_gaps(problems: [Problem], record: Record, rules: [Requirement]) -> Bool {
  every rule in rules {
    satisfies(record, rule) or any problem in problems { names(problem, record, rule.tag) }
  }
}

spec fn names(problem: Problem, record: Record, tag: Str) -> Bool {
  problem.line == record.line
    and problem.subject == record.label()
    and problem.fault is :missing(rule)
    and rule.tag == tag
}

spec fn asks_only_for(problems: [Problem], rules: [Requirement]) -> Bool {
  every problem in problems {
    if problem.fault is :missing(rule) { rules.has(rule) }
  }
}

spec fn names_unscalable(problems: [Problem], header: Record, target: Target) -> Bool {
  every obstacle in scaling.obstacles(header, target) {
    any problem in problems {
      problem.subject == header.label()
        and problem.fault is :unscalable(named)
        and named == obstacle
    }
  }
}

pub fn stray_problem(stray: Stray) -> Problem {
  fault: Fault = if stray.resembles is some(kind) {
    :misspelled(kind)
  } else {
    :misplaced(stray.parent)
  }

  Problem { line: stray.line, subject: "<{stray.tag}>", fault }
}

fn problems_of(record: Record, all: [Requirement]) -> List<Problem> {
  claim names_gaps(result, record, all) and asks_only_for(result, all)
  claim result.is_empty() == is_sound(record, all)

  missing = requirements.unmet(record, all).map(requirement => Fault.missing(requirement))
  (missing + invalid_fields(record)).map(fault => {
    Problem { line: record.line, subject: record.label(), fault }
  })
}

fn invalid_fields(record: Record) -> List<Fault> {
  record.fields.filter_map((tag, value) => {
    format = try schema.format_in(record, tag)
    Fault.invalid(tag, try format.objection(value))
  })
}

fn scaling_problems(header: Record, target: Target) -> List<Problem> {
  scaling.obstacles(header, target).map(obstacle => {
    Problem { line: header.line, subject: header.label(), fault: :unscalable(obstacle) }
  })
}

pub fn Problem.message(self) -> Text {
  match @fault {
    :missing(requirement) => {
      reason = if requirement.of_type is some(declared) {
        "when {declared.tag} is {declared.choice}"
      } else {
        "of every {requirement.kind.noun}"
      }

      "{@subject}: {requirement.tag} is missing (required {reason})"
    }
    :invalid(tag, objection) => "{@subject}: {tag} {objection}"
    :unscalable(obstacle) =>
      "{@subject}: {obstacle.reason()}, so the recipe can't be scaled from it"
    :misplaced(parent) => "{@subject} doesn't belong inside <{parent}>"
    :misspelled(kind) => "{@subject} looks like a {kind.noun}, but isn't a <{kind.tag}>"
  }
}
