import ./samples { charge, day, january_books, order, refund }

test "each side's total counts only what it dates in the month" {
  orders = [order("A", day(0), 1000, [(day(2), 100)]), order("B", day(31), 2000, [(day(32), 200)])]
  payments = [
    charge("p", day(1), 1000, fee: 30),
    charge("q", day(32), 2000, fee: 60),
    refund("r", day(2), 100),
    Payment { ..charge("f", day(20), 5), kind: :fee },
  ]
  ledger = january_books(orders, payments)
  expect ledger.shop_total == 1900 and ledger.processor_total == 865
}

test "a sale from before the window is left out, and its refund is kept" {
  ledger = january_books([order("A", day(-40), 1000, [(day(2), 100)])], [])
  expect ledger.entries.map(entry => entry.kind) == [:refund]
}

test "a link takes no more than either side has open" {
  payments = [charge("p", day(1), 600), charge("q", day(2), 600)]
  var ledger = january_books([order("A", day(1), 1000)], payments)
  for movement in 0..2 {
    ledger.assign(movement, Owner { order: 0, basis: :reference })
    ledger.link(0, movement)
    ledger.link(0, movement)
  }

  expect ledger.links.map(link => link.cents) == [600, 400]
  expect ledger.entries[0].open == 0 and ledger.movements.map(movement => movement.open) == [0, 200]
}

test "taking a payment back opens just what it answered" {
  payments = [charge("p", day(1), 600), charge("q", day(2), 600)]
  var ledger = january_books([order("A", day(1), 1000)], payments)
  for movement in 0..2 {
    ledger.assign(movement, Owner { order: 0, basis: :reference })
    ledger.link(0, movement)
  }

  ledger.take_back(Set.of([Size(0)]))
  expect ledger.links.map(link => link.cents) == [400]
  expect ledger.movements.map(movement => movement.owner is none) == [true, false]
  expect ledger.entries[0].open == 600
    and ledger.movements.map(movement => movement.open) == [600, 200]
}
