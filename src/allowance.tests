import ./drafts
import ./records { Kind }

test "a FIELD is a quantity that the built-in requirements ask for, in any case" {
  for kind in Kind.all.filter(kind => kind != :style) {
    for field in drafts.fields_of(kind.tag) {
      expected = drafts.required_quantities.first_where(tag => tag == field.tag)
      expect Allowance.read(field.tag)?.tag == expected
      expect Allowance.read(field.tag.lower_ascii())?.tag == expected
    }
  }
}
