import ./records { Order }
import ./references
import ./samples { charge, day, january_books, order, refund }
import ./very_late

// Describes each match as "A=p" and each question as "A B?p q".
fn outcome(orders: List<Order>, payments: List<Payment>, kind: Kind = :charge) -> Text {
  var books = january_books(orders, payments)
  references.assign_named(edit books)
  very_late.link_owned(edit books, :charge)
  questions = match_loose(edit books, kind)

  var parts = List<Text>()
  for movement in books.movements {
    if movement.owner is some(owner) and owner.basis is :amount_and_time {
      parts.push("{books.orders[owner.order].id}={movement.payment.id}")
    }
  }

  for question in questions {
    order_ids = question.entries.map(at => "{books.orders[books.entries[at].order].id}")
    payment_ids = question.movements.map(at => "{books.movements[at].payment.id}")
    parts.push("{order_ids.join(" ")}?{payment_ids.join(" ")}")
  }

  parts.join(", ")
}

test "a payment matches up to the lag before or after its order, and only to the cent" {
  orders = [order("A", day(5), 1000)]
  expect outcome(orders, [charge("p", day(each(2, 5, 8)), 1000)]) == "A=p"
  expect outcome(orders, [charge("p", day(8) + 1ms, 1000), charge("q", day(2) - 1ms, 1000)]) == ""
  expect outcome(orders, [charge("p", day(5), 999), refund("r", day(5), 1000)]) == ""
}

test "a payment that names an order isn't taken by a closer one" {
  orders = [order("A", day(1), 1000), order("B", day(5), 1000)]
  expect outcome(orders, [charge("p", day(5), 1000, "A")]) == ""
}

test "a payment that names two orders is in a question with both, whatever its amount and time" {
  orders = [order("A", day(5), 1000), order("B", day(12), 700)]
  paid = charge("p", day(each(5, 12, 25)), each(1, 700, 1000, 1700), "Orders A, B")
  expect outcome(orders, [paid]) == "A B?p"
}

test "no other payment settles which of two named orders is meant" {
  orders = [order("A", day(5), 1000), order("B", day(12), 700)]
  both = charge("p", day(25), 700, "A, B")
  expect outcome(orders, [both, charge("q", day(5), 1000)]) == "A B?p q"
  expect outcome(orders, [both, charge("q", day(5), 1000, "A")]) == "B?p"
}

test "a payment that names two orders raises no question if they lack nothing, or it's 0.00" {
  orders = [order("A", day(5), 1000), order("B", day(5), 700)]
  paid = [charge("a", day(5), 1000, "A"), charge("b", day(5), 700, "B")]
  expect outcome(orders, paid + [charge("p", day(5), 700, "A, B")]) == ""
  expect outcome(orders, [charge("p", day(5), 0, "A, B"), charge("q", day(5), 700)]) == "B=q"
}

test "a refund that names two orders is in a question with their refunds, and not their sales" {
  orders = [order("A", day(5), 1000, [(day(6), 300)]), order("B", day(5), 700)]
  payments = [refund("r", day(20), 100, "A, B")]
  expect outcome(orders, payments, :refund) == "A?r" and outcome(orders, payments) == ""
}

test "the rest of a partly paid order is matched by amount" {
  payments = [charge("p", day(5), 400, "A"), charge("q", day(6), 600)]
  expect outcome([order("A", day(5), 1000)], payments) == "A=q"
}

test "a clearly closer match wins, which can free another" {
  orders = [order("A", day(5), 1000), order("B", day(5) + 2h, 1000)]
  payments = [charge("p", day(5) + 1m, 1000), charge("q", day(7), 1000)]
  expect outcome(orders, payments) == "A=p, B=q"
}

test "two payments that fit one order about as well are a question" {
  payments = [charge("p", day(5) + 1m, 1000), charge("q", day(5) + 9m, 1000)]
  expect outcome([order("A", day(5), 1000)], payments) == "A?p q"
}

test "two orders that fit one payment about as well are a question" {
  orders = [order("A", day(5), 1000), order("B", day(5) + 1m, 1000)]
  expect outcome(orders, [charge("p", day(5) + 2m, 1000)]) == "A B?p"
}

test "a refund that fits two orders' refunds about as well is a question" {
  orders = [order("A", day(1), 1000, [(day(5), 300)]), order("B", day(2), 700, [(day(5), 300)])]
  expect outcome(orders, [refund("r", day(each(5, 7)), 300)], :refund) == "A B?r"
}

test "a worse match doesn't settle a tie, and joins the question" {
  orders = [order("A", day(5), 1000), order("B", day(5), 1000), order("C", day(3), 1000)]
  payments = [charge("p", day(5), 1000), charge("q", day(8), 1000)]
  expect outcome(orders, payments) == "A B C?p q"
}

test "a payment with an unknown reference is only asked about" {
  expect outcome([order("A", day(5), 1000)], [charge("p", day(5), 1000, "a")]) == "A?p"
}

test "a refund of a charge from before the margin is matched by amount" {
  orders = [order("A", day(-40), 1000, [(day(5), 300)])]
  expect outcome(orders, [refund("r", day(6), 300, of: "old")], :refund) == "A=r"
}

test "a refund of a charge that isn't the order's is only asked about" {
  orders = [order("A", day(1), 1000, [(day(5), 300)])]
  reversal = refund("r", day(6), 300, of: "other")
  expect outcome(orders, [reversal, charge("p", day(1), 1000, "A")], :refund) == "A?r"
  expect outcome(orders, [reversal, charge("other", day(1), 700)], :refund) == "A?r"
}

test "an order can be paid in two or three parts with no reference" {
  orders = [order("A", day(5), 1000)]
  first = charge("p", day(5), 500)
  expect outcome(orders, [first, charge("q", day(6), 500)]) == "A=p, A=q"
  expect outcome(orders, [first, charge("q", day(6), 300), charge("r", day(7), 200)])
    == "A=p, A=q, A=r"
  expect outcome(orders, [first, charge("q", day(9), 500)]) == ""
  expect outcome(orders, [first, charge("q", day(6), 500, "Z")]) == ""
}

test "one whole payment is a better match than parts, unless only they were paid at checkout" {
  orders = [order("A", day(5), 1000)]
  halves = [charge("p", day(5), 400), charge("q", day(5) + 10m, 600)]
  expect outcome(orders, halves + [charge("r", day(5) + 10m, 1000)]) == "A=r"
  expect outcome(orders, halves + [charge("r", day(7), 1000)]) == "A=p, A=q"
  expect outcome(orders, [halves[0], charge("q", day(5) + 11m, 600), charge("r", day(7), 1000)])
    == "A=r"
}

test "two ways to make up an order are a question" {
  payments = [charge("p", day(5), 400), charge("q", day(5), 600), charge("r", day(5), 600)]
  expect outcome([order("A", day(5), 1000)], payments) == "A?p q r"
}

test "two orders that need the same part are a question" {
  orders = [order("A", day(5), 1000), order("B", day(5), 700)]
  payments = [charge("p", day(5), 400), charge("q", day(5), 600), charge("r", day(5), 300)]
  expect outcome(orders, payments) == "A B?p q r"
}

// ## A split at checkout with a part that would pay another order in full

fn with_split(orders: List<Order>, payments: List<Payment>) -> Text {
  parts = [charge("p", day(5), 1000), charge("q", day(5), 2000)]
  outcome([order("C", day(5), 3000)] + orders, parts + payments)
}

test "a part is wanted up to the lag on either side, for what's still owed" {
  expect with_split([order("A", day(each(2, 8)), 1000)], []) == "C A?p q"
  expect with_split([order("A", each(day(2) - 1ms, day(8) + 1ms), 1000)], []) == "C=p, C=q"
  expect with_split([order("A", day(4), 1500)], [charge("a", day(4), 500, "A")]) == "C A?p q"
  expect with_split([order("A", day(4), 1000)], [charge("a", day(4), 500, "A")]) == "C=p, C=q"
}

test "only a better match that the other order really gets lets the split stand" {
  rival = order("A", day(5) - 20h, 1000)
  expect with_split([rival], [charge("a", rival.placed_at + 1h, 1000)]) == "C=p, C=q, A=a"
  expect with_split([rival], [charge("a", rival.placed_at + 2h, 1000)]) == "C A?p q a"
  expect with_split([rival, Order { ..rival, id: "B" }], [charge("a", rival.placed_at, 1000)])
    == "C A B?p q a"
}

test "the other order's better match can be a split, if that stands itself" {
  rival = order("A", day(4), 1000)
  parts = [charge("a", day(4), 300), charge("b", day(4), 700)]
  expect with_split([rival], parts) == "C=p, C=q, A=a, A=b"
  expect with_split([rival, order("B", day(3), 300)], parts) == "C A B?p q a b"
}

test "a split's order competes for a later whole payment only if the split falls" {
  orders = [order("A", day(3), 1000), order("D", day(5) + 1h, 3000)]
  whole = charge("d", day(5) + 30m, 3000)
  expect with_split(orders, [whole, charge("a", day(4), 1000)]) == "C=p, C=q, D=d, A=a"
  expect with_split(orders, [whole]) == "C A D?p q d"
}

test "a refund in parts doesn't take what another refund is owed" {
  orders = [order("A", day(1), 0, [(day(4), 100)]), order("C", day(1), 0, [(day(5), 300)])]
  parts = [refund("p", day(5), 100), refund("q", day(5), 200)]
  expect outcome(orders, parts, :refund) == "A C?p q"
}

// ## A model that lists every way to pay every order

// These lie on both sides of each band's edge.
const minutes = [0, 10, 11, 60, 71, 1440, 1500, 4320, 4400, 9000]

type Slot = Int where 0 <= it <= 9
type Price = Int where 1 <= it <= 6
data Drawn { slot: Slot, cents: Price }

// A lower rank is a better match.
data Way { order: Int, payments: List<Int>, rank: Int }

fn band(a: Drawn, b: Drawn) -> Int? {
  [10, 60, 1440, 4320].find_where(limit => (minutes[a.slot] - minutes[b.slot]).abs() <= limit)
}

fn every_way(orders: [Drawn], payments: [Drawn]) -> List<Way> {
  var ways = List<Way>()
  for at, sale in orders {
    for mask in 1..(1 << payments.size) {
      chosen = List.filled_by(payments.size, i => Int(i)).filter(i => ((mask >> i) & 1) == 1)
      if chosen.size > 3 or chosen.sum(i => payments[i].cents) != sale.cents { continue }
      bands = chosen.filter_map(i => band(sale, payments[i]))
      if bands.size < chosen.size { continue }
      ranks = if chosen.size == 1 { [0, 2, 3, 4] } else { [1, 5, 6, 7] }
      rank = ranks[bands.max() else panic("one was chosen")]
      ways.push(Way { order: at, payments: chosen, rank })
    }
  }

  ways
}

fn clash(a: Way, b: Way) -> Bool { a.order == b.order or a.payments.any(i => b.payments.has(i)) }

fn robs(split: Way, other: Way) -> Bool {
  split.rank == 1 and other.payments is [whole] and split.payments.has(whole)
}

// Returns each rank with the largest price that it takes. A split at checkout has its turn when
// every cheaper order has had its chance of a whole payment.
fn turns() -> List<(Int, Int)> {
  var all: List<(Int, Int)> = [(0, 6)]
  for price in 1..=6 {
    for rank in 1..=4 { all.push((rank, price)) }
  }

  all + [(5, 6), (6, 6), (7, 6)]
}

test "a way is matched exactly when no rival that's still possible is as good" (
  drawn_orders: List<Drawn>,
  drawn_payments: List<Drawn>,
) {
  orders = drawn_orders.first_items(4)
  payments = drawn_payments.first_items(6)
  var possible = every_way(orders, payments), winners = List<Way>()
  for (rank, largest) in turns() {
    good = possible.filter(way => way.rank <= rank)
    winners.append(good.filter(way => {
      orders[way.order].cents <= largest
        and good.count(other => clash(way, other)) == 1
        and not possible.any(other => robs(way, other))
    }))

    possible.retain(way => not winners.any(winner => clash(way, winner)))
  }

  var books = january_books(
    orders.map(drawn => order("o", day(5) + 1m * minutes[drawn.slot], drawn.cents)),
    payments.map(drawn => charge("p", day(5) + 1m * minutes[drawn.slot], drawn.cents)),
  )
  questions = match_loose(edit books, :charge)

  for at, movement in books.movements {
    winner = winners.first_where(way => way.payments.has(at))
    expect movement.owner.map(owner => Int(owner.order)) == winner.map(way => way.order)
    expect questions.any(question => question.movements.has(at))
      == possible.any(way => way.payments.has(at))
  }

  for at in 0..orders.size {
    expect questions.any(question => question.entries.has(at))
      == possible.any(way => way.order == at)
  }
}
