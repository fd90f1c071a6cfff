// Lemmas for the proof that `Recipe.collect` skips no item.
part of records

// `after` is `before`, followed by a record for each of the elements.
spec fn adds(before: [Record], after: [Record], elements: [Element]) -> Bool {
  opaque
  before.size <= after.size
    and identical(after[..before.size], before)
    and are_read_from(after[before.size..], elements)
}

spec fn items_among(elements: [Element]) -> [Element] {
  elements.flat_map(child => as_item(child) + items_below(child))
}

proof fn one_more_child(children: [Element], at: Int) {
  require 0 <= at < children.size
  claim identical(
    items_among(children[..at + 1]),
    items_among(children[..at]) + (as_item(children[at]) + items_below(children[at])),
  )
}

proof fn adds_nothing(items: [Record]) { claim adds(items, items, []) }

proof fn adds_both(
  start: [Record],
  middle: [Record],
  end: [Record],
  first: [Element],
  second: [Element],
) {
  claim if adds(start, middle, first) and adds(middle, end, second) {
    adds(start, end, first + second)
  }
}
