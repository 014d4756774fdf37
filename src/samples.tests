// Short ways to write records for January 2027, for the tests of every module.
import time
import zone
import ./decisions { Decision }
import ./ledger { Ledger }
import ./money { Amount, Currency }
import ./period { Period, Span }
import ./reasons { Evidence }
import ./reconcile { Input }
import ./records { Cents, LeftOut, Order, Payment, Refund }

// January in UTC, with a margin of a week and a lag of three days.
pub fn january() -> Period {
  month = time.YearMonth { year: 2027, month: 1 }
  period.of_month(month, zone.Zone.new_utc(), 7, 3) else panic("January is in range")
}

// Returns noon on this day of January. Day 0 is the last of December, and 32 the first of February.
pub fn day(number: Int) -> Moment { january().own.month.start + 24h * (number - 1) + 12h }

pub fn order(id: Str, at: Moment, cents: Cents, refunds: [(Moment, Int)] = []) -> Order {
  issued = refunds.map(((issued_at, amount_cents)) => Refund { issued_at, amount_cents })
  Order { id, placed_at: at, total_cents: cents, currency: "USD", refunds: issued }
}

pub fn charge(id: Str, at: Moment, cents: Cents, reference: Str? = none, fee: Int = 0) -> Payment {
  Payment {
    id,
    kind: :charge,
    created_at: at,
    amount_cents: cents,
    fee_cents: fee,
    currency: "USD",
    reference,
  }
}

pub fn refund(
  id: Str,
  at: Moment,
  cents: Cents,
  reference: Str? = none,
  of: Str? = none,
) -> Payment {
  Payment { ..charge(id, at, cents, reference), kind: :refund, charge: of }
}

pub fn in_currency(code: Str, take payment: Payment) -> Payment {
  Payment { ..payment, currency: code }
}

pub fn in_euros(take payment: Payment) -> Payment { in_currency("EUR", payment) }

// Payments in any other currency are left out, and nothing is decided.
pub fn dollar_input(
  period: Period,
  orders: [Order],
  payments: [Payment],
  evidence: Evidence,
) -> Input {
  Input {
    period,
    currency: Currency { code: "USD", unit: :hundredth },
    orders,
    payments: payments.filter(payment => payment.currency == "USD"),
    left_out: LeftOut { payments: payments.filter(payment => payment.currency != "USD") },
    decided: [],
    evidence,
  }
}

pub fn january_books(orders: [Order], payments: [Payment]) -> Ledger {
  Ledger(january(), orders, payments, Map(), LeftOut {})
}

// These return what each service would list for a span of time.
pub fn listed_orders(orders: [Order], span: Span) -> List<Order> {
  orders.filter(
    sale => span.has(sale.placed_at) or sale.refunds.any(back => span.has(back.issued_at))
  )
}

pub fn listed_payments(payments: [Payment], span: Span) -> List<Payment> {
  payments.filter(payment => span.has(payment.created_at))
}

// Returns a moment of 2026 in UTC, from a text such as "11-10 12:30".
pub fn on(text: Str) -> Moment {
  time.parse("2026-{text.replace(" ", "T")}:00Z") else panic("{text} should be a day and a time")
}

pub fn decisions_file(rows: [Text]) -> Text {
  "month,action,order,payment,amount,note\n" + rows.map(row => "{row}\n").join("")
}

// Returns rows for January, from texts such as "match,A,p,,".
pub fn decided(rows: [Str]) -> List<Decision> {
  file = decisions_file(rows.map(row => "2027-01,{row}"))
  decisions.parse(file, :hundredth) catch _ { panic("the rows should be well formed") }
}

// These are for a row's amount in dollars.
pub fn amount_of(cents: Int) -> Amount {
  Amount { whole: cents / 100, thousandths: cents % 100 * 10 }
}

pub fn cents_of(row: Decision) -> Int { row.amount.whole * 100 + row.amount.thousandths / 10 }
