import random
import time
import zone { Zone }
import ./model
import ./months
import ./outcomes { cut_short, long_after, read_at, reconciled, summary }
import ./period { Days }
import ./reasons { Reason }
import ./records { Kind }
import ./samples {
  cents_of, charge, day, dollar_input, in_euros, listed_orders, listed_payments, order, refund,
}
import ./stories { Story }

fn bridged(
  orders: [Order],
  payments: [Payment],
  rows: [Str] = [],
  evidence: Evidence = long_after(),
) -> Text {
  summary(reconciled(orders, payments, rows, evidence))
}

test "a split payment with a partial refund leaves only its fees" {
  payments = [
    charge("p", day(5), 400, fee: 12),
    charge("q", day(6), 600, fee: 18),
    refund("r", day(20), 250, of: "q"),
    Payment { ..charge("f", day(31), 99), kind: :fee },
  ]
  expect bridged([order("A", day(5), 1000, [(day(9), 250)])], payments)
    == "payment_fees -30, account_fees -99"
}

test "a sale and a payment on two sides of a month's edge are lag" {
  sale = order("A", day(31), 1000)
  expect bridged([sale], [charge("p", day(31), 400), charge("q", day(32), 600)])
    == "paid_later -600"
  expect bridged([order("A", day(1), 1000)], [charge("p", day(0), 1000)]) == "paid_earlier -1000"
  expect bridged([order("A", day(0), 1000)], [charge("p", day(1), 1000)]) == "sold_earlier 1000"
  expect bridged([order("A", day(32), 1000)], [charge("p", day(31), 1000)]) == "sold_later 1000"
}

fn refunded(issued: Int, sent: Int) -> Text {
  bridged([order("A", day(-40), 1000, [(day(issued), 300)])], [refund("r", day(sent), 300, "A")])
}

test "so are the two sides of a refund" {
  expect refunded(1, 0) == "refund_sent_earlier 300"
  expect refunded(31, 32) == "refund_sent_later 300"
  expect refunded(0, 1) == "refund_issued_earlier -300"
  expect refunded(32, 31) == "refund_issued_later -300"
}

test "two sides that are further apart than the lag are beyond it, late or early" {
  expect refunded(1, -2) == "refund_sent_earlier 300"
  expect refunded(1, -3) == "far_refund_sent_earlier 300"
  expect refunded(28, 32) == "far_refund_sent_later 300"
  expect refunded(0, 4) == "far_refund_issued_earlier -300"
  expect bridged(
    [order("A", day(-40), 1000, [(day(35), 300)])],
    [refund("r", day(31), 300, "A")],
    ["match,A,r,,"],
  ) == "far_refund_issued_later -300"
  expect refunded(2, 30) == ""
}

test "each part of a payment is within the lag or beyond it by its own time" {
  parts = [charge("p", day(32), 400, "A"), charge("q", day(35), 600, "A")]
  expect bridged([order("A", day(31), 1000)], parts) == "paid_later -400, far_paid_later -600"
}

test "what lies wholly in a margin belongs to another month" {
  expect bridged([order("A", day(0), 1000)], [charge("p", day(33), 700, fee: 9)]) == ""
  expect bridged([order("A", day(0), 1000)], [charge("p", day(33), 1000, "A")]) == ""
}

test "each kind of mismatch has its line" {
  sale = order("A", day(5), 1000)
  expect bridged([sale], []) == "unpaid -1000"
  expect bridged([sale], [charge("p", day(5), 999, "A")]) == "underpaid -1"
  expect bridged([sale], [charge("p", day(5), 1001, "A")]) == "overcharged 1"
  expect bridged([], [charge("p", day(5), 700)]) == "charge_without_sale 700"
  expect bridged([], [refund("r", day(5), 700)]) == "refund_not_issued -700"
  expect bridged([order("A", day(-40), 1000, [(day(5), 300)])], [charge("p", day(5), 1000, "A")])
    == "refund_not_sent 300, charge_without_sale 1000"
}

test "a second charge for last month's order isn't passed off as lag" {
  payments = [charge("p", day(0), 1000, "A"), charge("q", day(1), 1000, "A")]
  expect bridged([order("A", day(0), 1000)], payments) == "overcharged 1000"
}

// The margins run from day -6 to day 38, and a few more days are read.
test "a late payment that's read beyond the margin still pays its order" {
  orders = [order("A", day(5), 1000, [(day(9), 300)])]
  expect bridged(orders, [charge("p", day(40), 1000, "A"), refund("r", day(40), 300, "A")])
    == "far_paid_later -1000, far_refund_sent_later 300"
}

test "a record beyond the margin doesn't cover for one in the month, if its own may be unread" {
  expect bridged([order("A", day(-8), 1000)], [charge("p", day(5), 1000, "A")])
    == "charge_without_sale 1000"
  refunded_twice = order("A", day(-40), 1000, [(day(9), 300), (day(50), 300)])
  expect bridged([refunded_twice], [refund("r", day(40), 300, "A")]) == "refund_not_sent 300"
}

test "a refund that never went out isn't covered by last month's, which went out late" {
  (issued, sent) = each((-20, -4), (-9, -4), (-4, 6))
  refunded_twice = order("A", day(-40), 1000, [(day(issued), 300), (day(10), 300)])
  lines = bridged([refunded_twice], [refund("r", day(sent), 300, "A")])
  expect lines.contains("refund_not_sent 300")
}

// December's report reads up to day 13.
test "a payment that last month's report didn't read comes after amount and time" {
  orders = [order("A", day(-2), 1000)]
  at_checkout = charge("p", day(-2), 1000)
  expect bridged(orders, [at_checkout, charge("q", day(13) + 12h - 1ms, 1000, "A")])
    == "far_sold_earlier 1000"
  expect bridged(orders, [at_checkout, charge("q", day(13) + 12h, 1000, "A")]) == "overcharged 1000"
}

test "it doesn't lose its order to one of this month's payments" {
  orders = [order("A", day(5), 1000), order("B", day(3), 1000)]
  expect bridged(orders, [charge("p", day(5), 1000), charge("q", day(20), 1000, "A")]) == ""
}

test "such a payment still pays what's owed, and settles a tie" {
  (sale, late) = (order("A", day(0), 1000), charge("q", day(20), 1000, "A"))
  expect bridged([sale], [late]) == "far_sold_earlier 1000"
  expect bridged([sale, order("B", day(0), 1000)], [charge("p", day(1), 1000), late])
    == "sold_earlier 1000, far_sold_earlier 1000"
  expect bridged([sale], [charge("p", day(1), 400), Payment { ..late, amount_cents: 600 }])
    == "sold_earlier 400, far_sold_earlier 600"
}

test "a leftover only becomes a mismatch once the lag has passed" {
  orders = [order("A", day(31), 1000)]
  payments = [charge("p", day(31), 700)]
  expect bridged(orders, payments, evidence: read_at(day(34)))
    == "awaiting_processor -1000, awaiting_shop 700"
  expect bridged(orders, payments, evidence: read_at(day(34) + 1ms))
    == "unpaid -1000, charge_without_sale 700"
}

test "orders in a tie aren't called unpaid, and nor is their refund called missing" {
  orders = [order("A", day(5), 1000, [(day(9), 300)]), order("B", day(5), 1000)]
  expect bridged(orders, [charge("p", day(5), 1000), refund("r", day(9), 300, of: "p")])
    == "entry_in_question -1700, payment_in_question 700"
}

test "a refund whose reference and charge disagree is left for a person" {
  orders = [order("A", day(5), 1000, [(day(9), 300)])]
  payments = [charge("p", day(5), 1000, "A"), refund("r", day(9), 300, "Z", of: "p")]
  expect bridged(orders, payments) == "entry_in_question 300, payment_in_question -300"
}

test "with a partial listing, only references match and the rest is unconfirmed" {
  orders = [order("A", day(5), 1000), order("B", day(5), 700), order("C", day(5), 500)]
  payments = [charge("p", day(5), 1000, "A"), charge("q", day(5), 700)]
  expect bridged(orders, payments, evidence: cut_short())
    == "entry_unconfirmed -1200, payment_unconfirmed 700"
}

test "with a partial listing, a refund isn't matched by amount and time either" {
  orders = [order("A", day(-40), 1000, [(day(5), 300)])]
  payments = [refund("r", day(5), 300)]
  expect bridged(orders, payments) == ""
  expect bridged(orders, payments, evidence: cut_short())
    == "entry_unconfirmed 300, payment_unconfirmed -300"
}

// ## What another month's report could contradict

// February's margin begins on day 25.
test "a payment that's more than the lag early is a question if next month could use its sale" {
  (sold, paid, lines) = each(
    (day(25) - 12h - 1ms, day(5), ""),
    (day(25) - 12h, day(5), "entry_in_question -1000, payment_in_question 1000"),
    (day(28), day(25), ""),
    (day(28), day(25) - 1ms, "entry_in_question -1000, payment_in_question 1000"),
    (day(35), day(31), "payment_in_question 1000"),
  )
  expect bridged([order("A", sold, 1000)], [charge("p", paid, 1000, "A")]) == lines
}

fn refunds_on(issued: [Int], sent: [Int]) -> Text {
  sale = order("A", day(-40), 5000, issued.map(number => (day(number), 300)))
  bridged([sale], sent.map(number => refund("r{number}", day(number), 300, "A")))
}

test "refunds that could all be within the lag aren't called early, though the closest go first" {
  expect refunds_on([25, 28], [23, 26]) == ""
  expect refunds_on([25, 28], [21, 26]) == "entry_in_question 300, payment_in_question -300"
}

// December's report reads up to day 13, and February's from day 19.
test "refunds that are close together are a question if no other report would show the extra one" {
  expect refunds_on([-30, -6, -3], [-8, -5, 18]) == "payment_in_question -300"
  expect refunds_on([-10, -5], [-8, 18]) == "payment_in_question -300"
  expect refunds_on([19, 24, 30], [18, 21, 27, 33])
    == "entry_in_question 900, payment_in_question -900"
}

test "they aren't if one is only late, or if the extra one's own report has it left over" {
  expect refunds_on([-6, -3], [-5, 18]) == "far_refund_issued_earlier -300"
  expect refunds_on([-11, -10, 3], [-11, -10, 20]) == ""
  expect refunds_on([28, 30], [29, 30, 33]) == ""
  expect refunds_on([-2, 1], [-1, 1, 18]) == "refund_not_issued -300"
}

test "a longer reference is a question if the payment's own month doesn't list the order" {
  (sold, paid, reference, lines) = each(
    (18, 33, "Order A", "entry_in_question -1000"),
    (19, 33, "Order A", "far_paid_later -1000"),
    (14, -2, "#A", "entry_in_question -1000"),
    (13, -2, "#A", "far_paid_earlier -1000"),
    (18, 33, "A", "far_paid_later -1000"),
    (18, 33, " A ", "far_paid_later -1000"),
    (1, 31, "Order A", ""),
  )
  expect bridged([order("A", day(sold), 1000)], [charge("p", day(paid), 1000, reference)]) == lines
}

test "it's no question if that month lists the order for one of its refunds" {
  sale = order("A", day(5), 1000, [(day(40), 300)])
  expect bridged([sale], [charge("p", day(33), 1000, "Order A")]) == "far_paid_later -1000"
}

// The time that's read begins on day -12, and the margin on day -6.
fn with_old_charge(sold: Int, sent: Int, rival_refunds: [(Moment, Int)] = []) -> Text {
  orders = [
    order("A", day(sold), 1000, [(day(10), 300)]),
    order("B", day(-10), 1000, rival_refunds),
  ]
  bridged(orders, [charge("p", day(-12), 1000), refund("r", day(sent), 300, of: "p")])
}

test "the refund of a charge from before the margin is a question, however late it was sent" {
  expect with_old_charge(each(-15, -13), each(10, 20))
    == "entry_in_question 300, payment_in_question -300"
  expect with_old_charge(-13, 10, [(day(20), 300)])
    == "entry_in_question 600, payment_in_question -300"
}

test "a refund is still called unsent if its order is too old for that charge, or another suits" {
  expect with_old_charge(-16, 10) == "refund_not_sent 300, refund_not_issued -300"
  expect with_old_charge(-13, 20, [(day(20), 300)]) == "refund_not_sent 300"
}

test "a refund from beyond the margins, whose other side may be unread, raises no such question" {
  (issued, sent, lines) = each((10, -12, "refund_not_sent 300"), (44, 10, "refund_not_issued -300"))
  sale = order("A", day(-13), 1000, [(day(issued), 300)])
  expect bridged([sale], [refund("r", day(sent), 300, of: "unread")]) == lines
}

test "a refund that's crowded out by ones that followed the wrong charges is in the question too" {
  orders = [
    order("A", day(-13), 600, [(day(10), 100)]),
    order("B", day(-13), 700, [(day(10), 200)]),
    order("C", day(-11), 300, [(day(10), 300)]),
  ]
  payments = [
    charge("a", day(-12), 100),
    charge("b", day(-12), 200),
    refund("r", day(10), 100, of: "a"),
    refund("s", day(10), 200, of: "b"),
    refund("t", day(10), 300, of: "unread"),
  ]
  expect bridged(orders, payments) == "entry_in_question 300, payment_in_question -300"
}

test "a payment that fits what's taken back is in the question too" {
  payments = [charge("p", day(5), 1000, "A"), charge("q", day(28), 1000)]
  expect bridged([order("A", day(28), 1000)], payments)
    == "entry_in_question -1000, payment_in_question 2000"
}

// ## With payments in another currency

test "only what a named sale still owes after matching goes to a person, however recent it is" {
  (orders, named) = ([order("A", day(5), 1000)], in_euros(charge("x", day(5), 900, "A")))
  expect bridged(orders, [named], evidence: read_at(day(each(6, 60)))) == "entry_in_question -1000"
  expect bridged(orders, [charge("p", day(5), 400, "A"), named]) == "entry_in_question -600"
  expect bridged(orders, [charge("p", day(5), 1000), named]) == ""
}

test "a charge in another currency speaks for the sale, and a refund for the refunds" {
  orders = [order("A", day(5), 1000, [(day(6), 100), (day(20), 200)])]
  expect bridged(orders, [in_euros(charge("x", day(5), 900, "A"))])
    == "refund_not_sent 300, entry_in_question -1000"
  expect bridged(orders, [in_euros(refund("x", day(6), 90, "A"))])
    == "unpaid -1000, entry_in_question 300"
}

test "a payment in another currency names the order whose id is exactly its reference" {
  orders = [order("A", day(5), 1000), order("A ", day(5), 700)]
  expect bridged(orders, [in_euros(charge("x", day(5), 900, "A "))])
    == "unpaid -1000, entry_in_question -700"
}

test "a refund in another currency follows its charge, unless it names an order itself" {
  orders = [order("A", day(5), 1000, [(day(9), 300)])]
  kept = charge("p", day(5), 1000, each("A", ""))
  expect bridged(orders, [kept, in_euros(refund("r", day(9), 270, each("", " "), of: "p"))])
    == "entry_in_question 300"
  expect bridged(orders, [kept, in_euros(refund("r", day(9), 270, "Z", of: "p"))])
    == "refund_not_sent 300"
  expect bridged(orders, [kept, in_euros(refund("r", day(9), 270, of: "unlisted"))])
    == "refund_not_sent 300"
}

test "if its charge is left out too, a refund counts for the order that the charge names" {
  orders = [order("A", day(5), 1000, [(day(9), 300)])]
  back = in_euros(refund("r", day(9), 270, of: "x"))
  expect bridged(orders, [back, in_euros(charge("x", day(5), 900, each("A", " A ")))])
    == "entry_in_question -700"
  expect bridged(orders, [back, in_euros(charge("x", day(5), 1000))])
    == "unpaid -1000, refund_not_sent 300"
}

test "a payment in another currency counts for each order among its words, as its refund does" {
  orders = [order("A", day(5), 1000, [(day(9), 300)]), order("B", day(5), 700, [(day(9), 200)])]
  back = in_euros(refund("r", day(9), 270, of: "x"))
  expect bridged(orders, [back, in_euros(charge("x", day(5), 900, "Order #A"))])
    == "unpaid -700, refund_not_sent 200, entry_in_question -700"
  expect bridged(orders, [back, in_euros(charge("x", day(5), 900, "Orders A, B"))])
    == "entry_in_question -1200"
}

// ## With a person's decisions

test "a match holds however late the payment is, and whatever it names" {
  orders = [order("A", day(5), 1000), order("B", day(20), 900)]
  payments = [charge("p", day(20), 900, each("", "A", "B", "Z"))]
  expect bridged(orders, payments, ["match,A,p,,"]) == "unpaid -900, underpaid -100"
}

test "a match holds when a listing is cut short" {
  (orders, payments) = ([order("A", day(5), 1000)], [charge("p", day(5), 1000)])
  expect bridged(orders, payments, ["match,A,p,,"], cut_short()) == ""
}

test "a payment that's stray, or given to an order that isn't listed, is left over" {
  row = each("stray,,p,,", "match,Z,p,,", "match,A ,p,,")
  payments = [charge("p", day(5), 1000, each("", "A", "Y"))]
  expect bridged([order("A", day(5), 1000)], payments, [row])
    == "unpaid -1000, charge_without_sale 1000"
}

test "a stray payment isn't taken as a part, and doesn't spoil another's match" {
  orders = [order("A", day(5), 1000)]
  expect bridged(orders, [charge("p", day(5), 400), charge("q", day(5), 600)], ["stray,,p,,"])
    == "unpaid -1000, charge_without_sale 1000"
  expect bridged(orders, [charge("p", day(5), 1000), charge("q", day(5), 1000)], ["stray,,p,,"])
    == "charge_without_sale 1000"
}

test "a refund that's decided on doesn't follow its charge" {
  orders =
    ["A", "B"].map(id => order(id, day(5), 1000, [(day(9), if id == "A" { 300 } else { 200 })]))
  payments = [
    charge("p", day(5), 1000, "A"),
    charge("q", day(5), 1000, "B"),
    refund("r", day(9), 200, of: "p"),
  ]
  expect bridged(orders, payments, ["match,B,r,,"]) == "refund_not_sent 300"
  expect bridged(orders, payments, [each("stray,,r,,", "match,Z,r,,")])
    == "refund_not_sent 500, refund_not_issued -200"
}

// ## Any small month

// These are outside the window, in each margin, and in the month.
const days = [-20, -1, 0, 1, 2, 30, 31, 32, 50]

type When = Int where 0 <= it <= 8
type Few = Int where 0 <= it <= 4
data DrawnOrder { when: When, cents: Few, refunds: List<(When, Few)> }
data DrawnPayment { kind: Kind, when: When, cents: Few, fee: Few, order: Few?, charge: Few? }

fn orders_of(drawn: [DrawnOrder]) -> List<Order> {
  List.filled_by(min(drawn.size, 8), i => {
    refunds = drawn[i].refunds.first_items(3).map(((when, cents)) => (day(days[when]), Int(cents)))
    order("o{i}", day(days[drawn[i].when]), drawn[i].cents, refunds)
  })
}

fn payments_of(drawn: [DrawnPayment]) -> List<Payment> {
  List.filled_by(min(drawn.size, 12), i => {
    Payment {
      ..charge("p{i}", day(days[drawn[i].when]), drawn[i].cents, fee: drawn[i].fee - 1),
      kind: drawn[i].kind,
      reference: drawn[i].order.map(number => "o{number}"),
      charge: drawn[i].charge.map(number => "p{number}"),
    }
  })
}

test "a payment goes to the order that it names, in whatever order the services list" (
  drawn_orders: List<DrawnOrder>,
  drawn_payments: List<DrawnPayment>,
  is_complete: Bool,
) {
  orders = orders_of(drawn_orders)
  payments = payments_of(drawn_payments)
  evidence = Evidence { ..long_after(), is_complete }
  outcome = reconciled(orders, payments, [], evidence)
  expect outcome.lines == reconciled(orders.reversed(), payments.reversed(), [], evidence).lines

  for movement in outcome.books.movements {
    named =
      orders.first_where(each_order => movement.payment.reference == each_order.id) else continue
    if movement.payment.kind is :fee { continue }
    expect movement.owner is some(owner) and outcome.books.orders[owner.order] == named
  }
}

// ## Against the plain model

test "the matches, the questions and every line of the bridge agree with the model" (seed: u64) {
  for month in months.draw(seed, 50)
      + months.draw_splits(seed, 20)
      + months.draw_spread(seed, 50)
      + months.draw_decided(seed, 50)
      + months.draw_worded(seed, 50) {
    outcome = run(month)
    books = outcome.books
    plain = model.reconciled(month)
    expect books.entries.map(entry => Int(entry.open)) == plain.booked.map(booked => booked.open)
    expect books.movements.map(moved => moved.owner.map(owner => "{books.orders[owner.order].id}"))
      == plain.moved.map(moved => moved.order)

    expect outcome.questions.flat_map(question => question.entries.map(at => Int(at))).sorted()
      == List.filled_by(plain.booked.size, at => Int(at)).filter(at => plain.is_asked(at))
    expect outcome.questions.flat_map(question => question.movements.map(at => Int(at))).sorted()
      == Set.of(plain.undecided.flat_map(way => way.moved)).keys().sorted()
    expect outcome.review.verdicts.map(verdict => (Int(verdict.row.line), verdict.refusal is none))
      == plain.verdicts
    for way in plain.undecided {
      expect outcome.questions.any(question => {
        question.entries.has(way.booked) and way.moved.all(at => question.movements.has(at))
      })
    }

    for reason in Reason.all {
      items = outcome.lines.filter(line => line.reason == reason).flat_map(line => line.items)
      expected = plain.differences.filter(((why, _)) => why == reason)
      expect items.map(item => item.cents).sorted() == expected.map(((_, cents)) => cents).sorted()
    }
  }
}

test "no decision changes a total, and accepting changes no match" (seed: u64) {
  for month in months.draw_decided(seed, 50) {
    books = run(month).books
    undecided = run(Input { ..month, decided: [] }).books
    expect books.shop_total == undecided.shop_total
      and books.processor_total == undecided.processor_total

    rulings = month.decided.filter(row => not row.action.accepts)
    unaccepted = run(Input { ..month, decided: rulings }).books
    expect books.movements == unaccepted.movements and books.links == unaccepted.links
  }
}

fn with_wording(payments: [Payment]) -> List<Payment> {
  payments.map(payment => {
    Payment { ..payment, reference: payment.reference.map(id => "Thanks (order #{id}).") }
  })
}

test "an id among other words counts as if the reference were just that id" (seed: u64) {
  for month in months.draw_decided(seed, 50) {
    worded = Input {
      ..month,
      payments: with_wording(month.payments),
      left_out: LeftOut { ..month.left_out, payments: with_wording(month.left_out.payments) },
    }

    (plain, outcome) = (run(month), run(worded))
    expect outcome.lines == plain.lines and outcome.questions == plain.questions
    expect outcome.books.links == plain.books.links and outcome.review == plain.review
  }
}

test "no wording changes a total" (seed: u64) {
  worded = months.draw_worded(seed, 20)
  for at, month in months.draw_decided(seed, 20) {
    (plain, books) = (run(month).books, run(worded[at]).books)
    expect books.shop_total == plain.shop_total and books.processor_total == plain.processor_total
  }
}

test "the worded months have charges and refunds that name several orders" {
  models = months.draw_worded(1, 500).map(month => model.reconciled(month))
  for kind in [Kind.charge, :refund] {
    expect models.any(plain => {
      plain.undecided.count(way => way.rank == -1 and plain.booked[way.booked].kind == kind) > 1
    })
  }
}

test "the accepted lines come to just the amounts of the rows that are applied" (seed: u64) {
  for month in months.draw_decided(seed, 50) {
    outcome = run(month)
    applied = outcome.review.verdicts.filter(verdict => verdict.refusal is none)
    items =
      outcome.lines.filter(line => line.reason.category is :accepted).flat_map(line => line.items)
    expect items.sum(item => item.cents.abs()) == applied.sum(verdict => cents_of(verdict.row))
  }
}

test "a report is final unless its month or a record's lag isn't over, and always after both" (
  seed: u64,
) {
  for month in months.draw(seed, 20) {
    end = month.period.own.month.end
    for read_at in [end - 1ms, end, end + month.period.lag / 2, end + month.period.lag] {
      timed = Input { ..month, evidence: Evidence { ..month.evidence, read_at } }
      is_waiting =
        model.reconciled(timed).differences.any(((why, _)) => why.title.starts_with("Too recent"))
      is_final = run(timed).is_final
      expect is_final == (read_at >= end and not is_waiting)
      expect is_final or read_at < end + month.period.lag
    }
  }
}

test "the random months reach every line of the bridge, and ties of each kind and rank" {
  models = months.draw(1, 5000).map(month => model.reconciled(month))
  decided_models = (months.draw_decided(1, 200) + months.draw_spread(1, 2000)).map(
    month => model.reconciled(month)
  )
  for reason in Reason.all {
    takes_decision =
      reason.category is :accepted or reason is :far_sold_later | :far_refund_issued_later
    drawn = if takes_decision { decided_models } else { models }
    expect drawn.any(plain => plain.differences.any(((why, _)) => why == reason))
  }

  for kind in [Kind.charge, :refund] {
    for rank in 0..8 {
      expect models.any(plain => {
        plain.undecided.any(way => way.rank == rank and plain.booked[way.booked].kind == kind)
      })
    }
  }
}

// ## Against what really happened

test "if amounts differ and each is paid whole within the lag, none is missed or misplaced" (
  seed: u64,
) {
  var rng = random.new(seed)
  for _ in 0..200 {
    kind: Kind = if rng.below(2) == 0 { :charge } else { :refund }
    delay = [0m, 30m, 12h, 71h][rng.below(4)]
    var orders = List<Order>(), payments = List<Payment>()
    for cents in 1..=9 {
      if rng.below(3) == 0 { continue }
      at = day(10) + delay * rng.below(3) + 1m * rng.below(15)
      id = "{cents}"
      orders.push(
        if kind is :charge { order(id, at, cents) } else { order(id, at, 0, [(at, cents)]) }
      )
      payments.push(Payment { ..charge(id, at + delay + 1m * rng.below(5), cents), kind })
    }

    outcome = reconciled(orders, payments)
    for line in outcome.lines { expect line.reason.category is :to_settle }
    for movement in outcome.books.movements {
      if movement.owner is some(owner) {
        expect outcome.books.orders[owner.order].id == movement.payment.id
      }
    }
  }
}

// Returns the lines that need a person, in the reports for December, January and February.
fn flagged(story: Story, margin: Days, lag: Days) -> List<Line> {
  [(2026, 12), (2027, 1), (2027, 2)].flat_map(((year, month)) => {
    dates = period.of_month(time.YearMonth { year, month }, Zone.new_utc(), margin, lag)
      else panic("the month is in range")
    orders = listed_orders([story.sale], dates.own.window)
    payments = listed_payments(story.payments, dates.own.window)
    lines = run(dollar_input(dates, orders, payments, read_at(day(99)))).lines
    lines.filter(line => line.reason.category.needs_person)
  })
}

test "from December to February, the mismatches come to just what went wrong" (seed: u64) {
  var rng = random.new(seed)
  for _ in 0..200 {
    lag = rng.below(4)
    story = stories.draw(edit rng, 24h * lag)
    lines = flagged(story, 2 * lag + rng.below(3), lag)
    for line in lines {
      expect line.reason.category is :mismatch and line.cents.sign() == story.fault.sign()
    }

    expect lines.sum(line => line.cents) == story.fault
  }
}

test "what was never paid is a mismatch in some month, however late the rest came" (seed: u64) {
  var rng = random.new(seed)
  for _ in 0..200 {
    lag = rng.below(4)
    story = stories.draw(edit rng, 24h * lag, is_slow: true)
    missing = flagged(story, 2 * lag + rng.below(9), lag)
      .filter(line => line.reason is :unpaid | :underpaid | :refund_not_sent)
    expect missing.sum(line => line.cents.abs()) >= story.fault.abs()
  }
}
