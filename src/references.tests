import ./outcomes { cut_short }
import ./records { Order, Payment }
import ./samples { charge, day, january_books, order, refund }
import ./very_late

// With a partial listing, nothing is matched by amount and time.
fn matched(orders: List<Order>, payments: List<Payment>) -> Ledger {
  var books = january_books(orders, payments)
  assign_named(edit books)
  assign_refunds_by_charge(edit books)
  for kind in [Kind.charge, :refund] {
    very_late.link_in_turn(edit books, kind, ranked_pairs(books, kind), cut_short())
  }

  books
}

fn owners(books: Ledger) -> Text {
  books.movements
    .map(movement => movement.owner.map(owner => "{books.orders[owner.order].id}") else "-")
    .join(" ")
}

fn open_entries(books: Ledger) -> List<Int> { books.entries.map(entry => Int(entry.open)) }

test "an order can be paid in any number of parts, however late" {
  payments = List.filled_by(5, i => charge("p{i}", day(1 + 7 * i), 200, "A"))
  books = matched([order("A", day(1), 1000)], payments)
  expect owners(books) == "A A A A A" and open_entries(books) == [0]
}

test "the second of two full charges is the one that's left over" {
  payments = [charge("q", day(3), 1000, "A"), charge("p", day(1), 1000, "A")]
  books = matched([order("A", day(1), 1000)], payments)
  expect books.movements.map(movement => movement.open) == [1000, 0]
}

test "a refund follows its charge, unless it names an order itself" {
  orders = [order("A", day(1), 1000), order("B", day(1), 1000)]
  payments = [
    charge("p", day(1), 1000, "A"),
    refund("r", day(2), 100, of: "p"),
    refund("s", day(2), 100, "B", of: "p"),
    refund("t", day(2), 100, of: "unlisted"),
  ]
  expect owners(matched(orders, payments)) == "A A B -"
}

test "a refund that names an unlisted order doesn't follow its charge to another" {
  payments = [charge("p", day(1), 1000, "A"), refund("r", day(2), 100, "Z", of: "p")]
  expect owners(matched([order("A", day(1), 1000, [(day(2), 100)])], payments)) == "A -"
}

test "a refund that never went out isn't covered by a later one" {
  orders = [order("A", day(1), 0, [(day(5), 100), (day(9), 300)])]
  expect open_entries(matched(orders, [refund("r", day(6), 300, "A")])) == [0, 100, 0]
}

test "one refund at the processor can answer two at the shop" {
  orders = [order("A", day(1), 0, [(day(5), 100), (day(5), 300)])]
  expect open_entries(matched(orders, [refund("r", day(6), 400, "A")])) == [0, 0, 0]
}

test "a reference that's exactly an order's id names it, even with spaces around both" {
  orders = [order("A", day(1), 1000), order("A ", day(1), 1000), order(" B", day(1), 1000)]
  payments = ["A", "A ", " A", " B", "B"].map(name => charge("p", day(1), 100, name))
  expect matched(orders, payments).movements.map(movement => movement.owner?.order else -1)
    == [0, 1, 0, 2, -1]
}

test "a word of a reference gives a charge or a refund its order, and an account fee none" {
  orders = [order("A", day(1), 1000), order("B", day(1), 1000)]
  payments = [
    charge("p", day(1), 1000, "Order #A"),
    refund("r", day(2), 100, of: "p"),
    refund("s", day(2), 100, "Refund for B.", of: "p"),
    Payment { ..charge("f", day(1), 1000, "Order #A"), kind: :fee },
  ]
  expect owners(matched(orders, payments)) == "A A B -"
}

test "a payment that names two orders goes to neither, even by its charge" {
  orders = [order("A", day(1), 1000), order("B", day(1), 700)]
  payments = [
    charge("p", day(1), 1000, "A"),
    charge("q", day(1), 700, "A, B"),
    refund("r", day(2), 100, "A, B", of: "p"),
  ]
  expect owners(matched(orders, payments)) == "A - -"
}

test "an account fee or an unknown reference has no order" {
  fee = Payment { ..charge("f", day(1), 1000, "A"), kind: :fee }
  books = matched([order("A", day(1), 1000)], [fee, charge("p", day(1), 1000, "Z")])
  expect owners(books) == "- -"
}
