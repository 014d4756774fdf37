import ./outcomes { cut_short, long_after, read_at, reconciled, summary }
import ./records { Order, Payment }
import ./samples { charge, day, in_euros, order, refund }

// Returns each row's verdict, and then the bridge's lines.
fn judged(
  orders: [Order],
  payments: [Payment],
  rows: [Str],
  evidence: Evidence = long_after(),
) -> Text {
  outcome = reconciled(orders, payments, rows, evidence)
  said = outcome.review.verdicts.map(verdict => verdict.refusal.map(why => "{why}") else "applied")
  "{said.join(", ")}; {summary(outcome)}"
}

test "only just what's left of a sale is accepted" {
  (orders, part) = ([order("A", day(5), 3000)], [charge("p", day(5), 1000, "A")])
  expect judged(orders, part, ["accept-sale,A,,20,Cash"]) == "applied; entry_accepted -2000"
  expect judged(orders, part, ["accept-sale,A,,{each("19.99", "20.01", "30")},Cash"])
    == "other_amount(2000); underpaid -2000"
  expect judged(orders, part, ["accept-refund,A,,20,Cash"]) == "nothing_left; underpaid -2000"
}

test "an order's refunds in the month are accepted together, or not at all" {
  orders = [
    order("A", day(-40), 5000, [(day(0), 100), (day(5), 500), (day(31), 750), (day(32), 100)]),
  ]
  expect judged(orders, [], ["accept-refund,A,,12.5,Credit"]) == "applied; entry_accepted 1250"
  expect judged(orders, [], ["accept-refund,A,,5,Credit"])
    == "other_amount(1250); refund_not_sent 1250"

  early = read_at(day(33))
  expect judged(orders, [], ["accept-refund,A,,{each("5", "12.5")},Credit"], early)
    == "too_recent; awaiting_processor 750, refund_not_sent 500"
}

test "what's left of a charge or a refund is accepted, and its fee stays a fee" {
  payments = [charge("p", day(5), 1200, "A", fee: 30), refund("r", day(9), 700)]
  rows: [Str] = ["accept-payment,,p,2,Tip", "accept-payment,,r,7,Goodwill"]
  expect judged([order("A", day(5), 1000)], payments, rows)
    == "applied, applied; payment_fees -30, payment_accepted -500"
}

test "a row only accepts what's in its own month" {
  rows: [Str] = ["accept-sale,A,,10,Cash", "accept-payment,,p,7,Stall"]
  expect judged([order("A", day(0), 1000)], [charge("p", day(32), 700)], rows)
    == "nothing_left, nothing_left; "
}

test "nothing that's in a question, too recent or unconfirmed is accepted" {
  orders = [order("A", day(31), 1000), order("B", day(31), 1000)]
  rows: [Str] = ["accept-sale,A,,10,Cash", "accept-payment,,p,10,Stall"]
  payments = [charge("p", day(31), 1000), in_euros(charge("x", day(31), 900, each("", "A")))]
  expect judged(orders, payments, rows).starts_with("in_question, in_question;")

  settled = rows + ["stray,,p,,"]
  expect judged(orders, payments, settled, read_at(day(34))).starts_with("too_recent, too_recent")
  expect judged(orders, payments, settled, cut_short()).starts_with("unconfirmed, unconfirmed")
  expect judged(orders, payments, settled, read_at(day(34) + 1ms)).starts_with("applied, applied")
}

test "what's only in a question for a payment in another currency is accepted" {
  orders = [order("A", day(5), 1000, [(day(9), 300)])]
  payments = [in_euros(charge("x", day(5), 900, "A")), in_euros(refund("y", day(9), 270, "A"))]
  expect judged(orders, payments, ["accept-sale,A,,10,In euros"])
    == "applied; entry_accepted -1000, entry_in_question 300"
}

test "an account fee, or what isn't listed in the currency, isn't accepted" {
  payments = [
    Payment { ..charge("f", day(5), 500), kind: :fee },
    in_euros(charge("x", day(5), 500)),
  ]
  rows: [Str] = ["accept-payment,,f,5,Why", "accept-payment,,x,5,Why", "accept-sale,Z,,5,Why"]
  expect judged([], payments, rows) == "account_fee, no_payment, no_order; account_fees -500"
}

test "a match or a stray is applied if what it names is listed, and is no account fee" {
  orders = [order("A", day(5), 1000)]
  payments = [charge("p", day(5), 1000), Payment { ..charge("f", day(5), 500), kind: :fee }]
  (row, verdict) = each(
    ("match,A,p,,", "applied"),
    ("stray,,p,,", "applied"),
    ("match,Z,p,,", "no_order"),
    ("match,A,P,,", "no_payment"),
    ("stray,,p ,,", "no_payment"),
    ("match,A,f,,", "account_fee"),
    ("stray,,f,,", "account_fee"),
  )
  expect judged(orders, payments, [row]).starts_with("{verdict};")
}

test "a row on a payment in another currency changes nothing, and its order isn't called unpaid" {
  row = each("match,A,x,,", "stray,,x,,")
  expect judged([order("A", day(5), 1000)], [in_euros(charge("x", day(5), 900, "A"))], [row])
    == "no_payment; entry_in_question -1000"
}
