import ./records { Order }
import ./references
import ./samples { charge, day, january, order, refund }

// Describes each match as "A=p" and each question as "A B?p q".
fn outcome(orders: List<Order>, payments: List<Payment>, kind: Kind = :charge) -> Text {
  var books = Ledger(january(), orders, payments)
  references.assign_named(edit books)
  references.link_assigned(edit books, :charge)
  questions = match_loose(edit books, kind)

  var parts = List<Text>()
  for movement in books.movements {
    if movement.owner is some(owner) and owner.basis is :amount_and_time {
      parts.push("{books.orders[owner.order].id}={movement.payment.id}")
    }
  }

  for question in questions {
    order_ids = question.entries.map(at => "{books.orders[books.entries[at].order].id}")
    payment_ids = question.movements.map(at => "{books.movements[at].payment.id}")
    parts.push("{order_ids.join(" ")}?{payment_ids.join(" ")}")
  }

  parts.join(", ")
}

test "a payment matches up to the lag before or after its order, and only to the cent" {
  orders = [order("A", day(5), 1000)]
  expect outcome(orders, [charge("p", day(each(2, 5, 8)), 1000)]) == "A=p"
  expect outcome(orders, [charge("p", day(8) + 1ms, 1000), charge("q", day(2) - 1ms, 1000)]) == ""
  expect outcome(orders, [charge("p", day(5), 999), refund("r", day(5), 1000)]) == ""
}

test "a payment that names an order isn't taken by a closer one" {
  orders = [order("A", day(1), 1000), order("B", day(5), 1000)]
  expect outcome(orders, [charge("p", day(5), 1000, "A")]) == ""
}

test "the rest of a partly paid order is matched by amount" {
  payments = [charge("p", day(5), 400, "A"), charge("q", day(6), 600)]
  expect outcome([order("A", day(5), 1000)], payments) == "A=q"
}

test "a clearly closer match wins, which can free another" {
  orders = [order("A", day(5), 1000), order("B", day(5) + 2h, 1000)]
  payments = [charge("p", day(5) + 1m, 1000), charge("q", day(7), 1000)]
  expect outcome(orders, payments) == "A=p, B=q"
}

test "two payments that fit one order about as well are a question" {
  payments = [charge("p", day(5) + 1m, 1000), charge("q", day(5) + 9m, 1000)]
  expect outcome([order("A", day(5), 1000)], payments) == "A?p q"
}

test "two orders that fit one payment about as well are a question" {
  orders = [order("A", day(5), 1000), order("B", day(5) + 1m, 1000)]
  expect outcome(orders, [charge("p", day(5) + 2m, 1000)]) == "A B?p"
}

test "a worse match doesn't settle a tie, and joins the question" {
  orders = [order("A", day(5), 1000), order("B", day(5), 1000), order("C", day(3), 1000)]
  payments = [charge("p", day(5), 1000), charge("q", day(8), 1000)]
  expect outcome(orders, payments) == "A B C?p q"
}

test "a payment with an unknown reference is only suggested" {
  expect outcome([order("A", day(5), 1000)], [charge("p", day(5), 1000, "a")]) == "A?p"
}

test "a refund of a charge from before the margin is matched by amount" {
  orders = [order("A", day(-40), 1000, [(day(5), 300)])]
  expect outcome(orders, [refund("r", day(6), 300, of: "old")], :refund) == "A=r"
}

test "a refund of a charge that isn't the order's is only suggested" {
  orders = [order("A", day(1), 1000, [(day(5), 300)])]
  reversal = refund("r", day(6), 300, of: "other")
  expect outcome(orders, [reversal, charge("p", day(1), 1000, "A")], :refund) == "A?r"
  expect outcome(orders, [reversal, charge("other", day(1), 700)], :refund) == "A?r"
}
