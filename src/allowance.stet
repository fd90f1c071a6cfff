// The numbers that the brewer can do without, and the built-in requirements that this leaves.
import ./requirements { Requirement }
import ./schema
import ./target { Target }

// A field that's allowed to be missing, as it's given on the command line.
pub data Allowance { tag: Text } where is_required_quantity(tag)

pub Allowance is Shown {
  fn text(self) -> Text { @tag }
}

pub Allowance is FromText {
  misfit = "must be a quantity that the built-in requirements ask for, such as AMOUNT or YIELD"

  fn read(written: Str) -> Allowance? {
    tag = written.upper_ascii()
    if is_required_quantity(tag) { Allowance { tag } } else { none }
  }
}

fn is_required_quantity(tag: Str) -> Bool {
  requirements.standard.any(rule => {
    rule.tag == tag and schema.format_of(rule.kind, tag) is some(:quantity(_))
  })
}

// Returns the built-in requirements that still apply.
pub fn remaining(allowed: [Allowance], target: Target) -> List<Requirement> {
  claim result == unexcused(target, allowed)

  requirements.standard.filter(rule => {
    not allowed.any(field => field.tag == rule.tag) or is_essential(rule, target)
  })
}

// An incomplete hop or mash step is never printed, and a recipe can't be scaled from a gap.
fn is_essential(rule: Requirement, target: Target) -> Bool {
  rule.kind is :hop | :mash_step
    or (rule.tag == "BATCH_SIZE" and target.batch is not none)
    or (rule.tag == "EFFICIENCY" and target.efficiency is not none)
}

// The rest of this file is for claims. It doesn't use the test above of what's essential, so that a
// slip in one is caught.

// All that a recipe is judged by. The user's own requirements, in `further`, are never excused.
pub spec fn in_force(
  further: [Requirement],
  target: Target,
  allowed: [Allowance],
) -> [Requirement] {
  unexcused(target, allowed) + further
}

spec fn unexcused(target: Target, allowed: [Allowance]) -> [Requirement] {
  requirements.standard.filter(rule => not is_excused(rule, target, allowed))
}

spec fn is_excused(rule: Requirement, target: Target, allowed: [Allowance]) -> Bool {
  allowed.any(field => field.tag == rule.tag) and match (rule.kind, rule.tag) {
    (:recipe, "BATCH_SIZE") => target.batch is none
    (:recipe, "EFFICIENCY") => target.efficiency is none
    (:recipe | :fermentable | :yeast | :mash, _) => true
    (:hop | :mash_step | :style, _) => false
  }
}

pub proof fn nothing_is_excused_without_the_option(further: [Requirement], target: Target) {
  claim in_force(further, target, []) == requirements.standard + further
}

// Names, types and the like are asked for whatever is allowed.
pub proof fn only_numbers_are_excused(
  further: [Requirement],
  target: Target,
  allowed: [Allowance],
) {
  claim every rule in requirements.standard {
    if rule.tag is "NAME" | "VERSION" | "TYPE" | "FORM" | "USE" | "MASH" {
      in_force(further, target, allowed).has(rule)
    }
  }

  prove every field in allowed {
    field.tag is not "NAME" | "VERSION" | "TYPE" | "FORM" | "USE" | "MASH"
  }
}

// Allowances only take requirements away, and scaling only puts some back.
pub proof fn asks_no_more(further: [Requirement], target: Target, allowed: [Allowance]) {
  claim every rule in in_force(further, target, allowed) { in_force(further, target, []).has(rule) }
  claim every rule in in_force(further, Target {}, allowed) {
    in_force(further, target, allowed).has(rule)
  }
}
