// Links the payments of this kind that have an order, for a test in which none is very late.
pub fn link_owned(edit books: Ledger, kind: Kind) {
  pairs = references.ranked_pairs(books, kind)
  expect link_others(edit books, pairs).is_empty()
}
