type Small = Int where 0 <= it <= 12

fn usable_amounts(amounts: [Cents], total: Cents) -> Set<Int> {
  choices = Choices(amounts.sorted())
  Set.of(amounts.filter(amount => choices.completes(amount, total)).map(amount => Int(amount)))
}

expect usable_amounts([4, 6, 10, 7], 10) == Set.of([4, 6])
expect usable_amounts([5, 5, 5, 5], 15) == Set.of([5])
expect usable_amounts([5, 5, 5, 5], 20).is_empty()
expect usable_amounts([5], 10).is_empty()

test "agrees with trying every pair and triple" (drawn: List<Small>, total: Small) {
  amounts: List<Cents> = drawn.first_items(12).map(amount => Cents(amount))
  positive = amounts.filter(amount => amount > 0)
  var expected = Set<Int>()
  for i, a in positive {
    for j, b in positive[..i] {
      if a + b == total { expected.extend([a, b]) }
      for c in positive[..j] {
        if a + b + c == total { expected.extend([a, b, c]) }
      }
    }
  }

  expect usable_amounts(amounts, total) == expected
}
