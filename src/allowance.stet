// The numbers that the brewer can do without. criteria.stet says which gaps that excuses.
import ./requirements
import ./schema

// A field that's allowed to be missing, as it's given on the command line.
pub data Allowance { tag: Text } where is_required_quantity(tag)

pub Allowance is Shown {
  fn text(self) -> Text { @tag }
}

pub Allowance is FromText {
  misfit = "must be a quantity that the built-in requirements ask for, such as AMOUNT or YIELD"

  fn read(written: Str) -> Allowance? {
    tag = written.upper_ascii()
    if is_required_quantity(tag) { Allowance { tag } } else { none }
  }
}

fn is_required_quantity(tag: Str) -> Bool {
  requirements.standard.any(rule => {
    rule.tag == tag and schema.format_of(rule.kind, tag) is some(:quantity(_))
  })
}
