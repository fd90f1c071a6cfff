// What a recipe is judged by, and the requirements that follow from that.
import ./allowance { Allowance }
import ./requirements { Requirement }
import ./target { Target }

pub data Criteria {
  further: List<Requirement> = [],  // The rows of the user's tables.
  target: Target = Target {},       // What each recipe is to be scaled to.
  allowed: List<Allowance> = [],    // The fields that may be missing.
}

// Returns the built-in requirements that still apply, and then the user's own.
pub fn Criteria.rules(self) -> List<Requirement> {
  claim result == @in_force()

  remaining = requirements.standard.filter(rule => {
    not @allowed.any(field => field.tag == rule.tag) or is_essential(rule, @target)
  })

  remaining + @further
}

// An incomplete hop or mash step is never printed, and a recipe can't be scaled from a gap.
fn is_essential(rule: Requirement, target: Target) -> Bool {
  rule.kind is :hop | :mash_step
    or (rule.tag == "BATCH_SIZE" and target.batch is not none)
    or (rule.tag == "EFFICIENCY" and target.efficiency is not none)
}

// The rest of this file is for claims. It doesn't use the test above of what's essential, so that a
// slip in one is caught.

// Every requirement that a recipe has to meet. The user's own are never excused.
pub spec fn Criteria.in_force(self) -> [Requirement] {
  requirements.standard.filter(rule => not @excuses(rule)) + @further
}

spec fn Criteria.excuses(self, rule: Requirement) -> Bool {
  @allowed.any(field => field.tag == rule.tag) and match (rule.kind, rule.tag) {
    (:recipe, "BATCH_SIZE") => @target.batch is none
    (:recipe, "EFFICIENCY") => @target.efficiency is none
    (:recipe | :fermentable | :yeast | :mash, _) => true
    (:hop | :mash_step | :style, _) => false
  }
}

pub proof fn nothing_is_excused_without_the_option(criteria: Criteria) {
  claim Criteria { ..criteria, allowed: [] }.in_force() == requirements.standard + criteria.further
}

// Names, types and the like are asked for whatever is allowed.
pub proof fn only_numbers_are_excused(criteria: Criteria) {
  claim every rule in requirements.standard {
    if rule.tag is "NAME" | "VERSION" | "TYPE" | "FORM" | "USE" | "MASH" {
      criteria.in_force().has(rule)
    }
  }

  prove every field in criteria.allowed {
    field.tag is not "NAME" | "VERSION" | "TYPE" | "FORM" | "USE" | "MASH"
  }
}

// Allowances only take requirements away, and scaling only puts some back.
pub proof fn asks_no_more(criteria: Criteria) {
  claim every rule in criteria.in_force() {
    Criteria { ..criteria, allowed: [] }.in_force().has(rule)
  }

  claim every rule in (Criteria { ..criteria, target: Target {} }).in_force() {
    criteria.in_force().has(rule)
  }
}
