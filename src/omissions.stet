// The parts of a recipe that aren't checked or shown. Its sheet ends by naming those that it has.
import ./records { Record }
import ./xml { Element }

// A recipe has such a part if `tag_at_any_depth` is anywhere inside it, or one of `direct_tags` is
// directly in the RECIPE. A blank element doesn't count.
pub table Omission | title: Str                  | tag_at_any_depth: Str? | direct_tags: [Str] {
  equipment        | "equipment"                 | "EQUIPMENT"            | []
  water            | "water profiles"            | "WATER"                | ["WATERS"]
  miscellaneous    | "miscellaneous ingredients" | "MISC"                 | ["MISCS"]
  fermentation     | "fermentation schedule"     | none                   | fermentation_tags
  carbonation      | "carbonation"               | none                   | carbonation_tags
}

const fermentation_tags: [Str] = [
  "FERMENTATION_STAGES", "PRIMARY_AGE", "PRIMARY_TEMP", "SECONDARY_AGE", "SECONDARY_TEMP",
  "TERTIARY_AGE", "TERTIARY_TEMP", "AGE", "AGE_TEMP",
]

const carbonation_tags: [Str] = [
  "CARBONATION", "FORCED_CARBONATION", "PRIMING_SUGAR_NAME", "CARBONATION_TEMP",
  "PRIMING_SUGAR_EQUIV", "KEG_PRIMING_FACTOR",
]

// `header` has the fields that were read from `recipe`.
pub fn found_in(recipe: Element, header: Record) -> List<Omission> {
  Omission.all.filter(omission => {
    omission.direct_tags.any(tag => header.fields.has(tag))
      or (omission.tag_at_any_depth is some(tag) and recipe.has_nonblank_descendant(tag))
  })
}
