// Small random shops whose true history is known, read month after month as a bookkeeper would.
// These tests say what all the reports together have to show, however each one is matched.
import random { Rng }
import time { YearMonth }
import zone { Zone }
import ./decisions { Decision }
import ./outcomes { read_at }
import ./period { Days }
import ./reconcile { Input, Reconciliation }
import ./records { Kind, Order, Payment, Refund }
import ./samples { charge, day, dollar_input, listed_orders, listed_payments, order, refund }

data Shop {
  lag: Days,
  margin: Days,
  orders: List<Order> = [],
  payments: List<Payment> = [],
  decided: List<Decision> = [],
}

// Half the shops have the default options, and a few a margin of more than a month.
fn empty_shop(edit rng: Rng) -> Shop {
  if rng.below(2) == 0 { return Shop { lag: 3, margin: 7 } }
  lag = rng.below(4)
  Shop { lag, margin: 2 * lag + [0, 1, 5, 35][rng.below(4)] }
}

fn between(edit rng: Rng, first_day: Int, last_day: Int) -> Moment {
  day(first_day) + 1h * rng.below((last_day - first_day) * 24 + 1)
}

fn any_kind(edit rng: Rng) -> Kind {
  if rng.below(2) == 0 { :charge } else { :refund }
}

// Adds an order with just a sale or just a refund to be answered, and returns its id.
fn Shop.book(edit self, kind: Kind, at: Moment, cents: Int) -> Text {
  id = "o{@orders.size}"
  @orders.push(
    if kind is :charge { order(id, at, cents) } else { order(id, day(-200), 0, [(at, cents)]) }
  )
  id
}

fn Shop.pay(edit self, kind: Kind, at: Moment, cents: Int, reference: Str? = none) {
  @payments.push(Payment { ..charge("p{@payments.size}", at, cents, reference), kind })
}

// Pays within the lag, whole or in two parts.
fn Shop.pay_on_time(
  edit self,
  edit rng: Rng,
  kind: Kind,
  due: Moment,
  cents: Int,
  reference: Str? = none,
) {
  first = if rng.below(3) == 0 { rng.below(cents) } else { 0 }
  for part in [first, cents - first] {
    hours = if rng.below(3) == 0 { 0 } else { rng.below(48 * @lag + 1) - 24 * @lag }
    if part > 0 { @pay(kind, due + 1h * hours, part, reference) }
  }
}

// Each report gets just what the services would list for it.
fn Shop.report(self, month: YearMonth) -> Reconciliation {
  dates = period.of_month(month, Zone.new_utc(), @margin, @lag) else panic("the month is in range")
  orders = listed_orders(@orders, dates.own.window)
  payments = listed_payments(@payments, dates.own.window)
  input = dollar_input(dates, orders, payments, read_at(day(200)))
  reconcile.run(Input { ..input, decided: @decided })
}

fn Shop.reports(self) -> List<Reconciliation> {
  YearMonth { year: 2026, month: 8 }.through(YearMonth { year: 2027, month: 6 })
    .map(month => @report(month))
}

fn Shop.needs_person(self) -> Bool { @reports().any(report => report.needs_person()) }

test "a second payment is reported in some month, though the first had no reference" (seed: u64) {
  var rng = random.new(seed)
  for _ in 0..200 {
    var shop = empty_shop(edit rng)
    kind = any_kind(edit rng)
    for _ in 0..1 + rng.below(3) {
      (at, cents) = (between(edit rng, -7, 4), 2 + rng.below(3))
      _ = shop.book(kind, at, cents)
      shop.pay_on_time(edit rng, kind, at, cents)
    }

    shop.pay(kind, between(edit rng, 4, 60), 1 + rng.below(4), "o0")
    expect shop.needs_person()
  }
}

// One order with up to four refunds, which are often close together and near a month's edge. Every
// payment has its id. `off_time` in four of them come at any time, and the rest within the lag.
fn one_order(edit rng: Rng, off_time: Int) -> Shop {
  var shop = empty_shop(edit rng)
  var at = between(edit rng, -25, 10), cents = 1 + rng.below(3)
  var sale = order("A", at - 24h * rng.below(3) * 20, 5)
  var due: List<(Kind, Moment, Int)> = [(:charge, sale.placed_at, 5)]
  for _ in 0..rng.below(5) {
    at += 1h * if rng.below(4) == 0 { rng.below(25 * 24) } else { rng.below(48 * shop.lag + 1) }
    if rng.below(4) == 0 { cents = 1 + rng.below(3) }
    sale.refunds.push(Refund { issued_at: at, amount_cents: cents })
    due.push((:refund, at, cents))
  }

  shop.orders.push(sale)
  for (kind, when, owed) in due {
    if rng.below(4) < off_time {
      shop.pay(kind, when + 1h * (rng.below(50 * 24) - 25 * 24), owed, "A")
    } else {
      shop.pay_on_time(edit rng, kind, when, owed, "A")
    }
  }

  shop
}

// Repeats one of the payments, within the lag of it or at any time.
fn Shop.repeat_one(edit self, edit rng: Rng) {
  first = @payments[rng.below(@payments.size)]
  hours = if rng.below(2) == 0 { 48 * @lag } else { 40 * 24 }
  at = first.created_at + 1h * (rng.below(2 * hours + 1) - hours)
  @pay(first.kind, at, first.amount_cents, first.reference)
}

test "a payment too many is reported in some month, however early or late the others are" (
  seed: u64,
) {
  var rng = random.new(seed)
  for _ in 0..400 {
    var shop = one_order(edit rng, off_time: rng.below(3))
    shop.repeat_one(edit rng)
    expect shop.needs_person()
  }
}

test "payments that name one order, and come once and within the lag, raise no question" (
  seed: u64,
) {
  var rng = random.new(seed)
  for _ in 0..200 {
    var shop = one_order(edit rng, off_time: 0)
    for edit payment in shop.payments {
      if rng.below(2) == 0 { payment.reference = "Order #A" }
    }

    for report in shop.reports() { expect report.questions.is_empty() }
  }
}

// Gives each payment that's in a question to its order, until there's no question.
fn Shop.settle(edit self, order_of: fn(Payment) -> Text) {
  loop {
    asked = @reports().flat_map(report => {
      report.questions
        .flat_map(question => question.movements)
        .map(at => report.books.movements[at].payment)
    })

    payment = asked.first() else return
    expect not @decided.any(row => row.payment == payment.id)
    @decided.push(Decision {
      line: @decided.size + 2,
      month: time.YearMonth { year: 2027, month: 1 },
      action: :match_payment,
      order: order_of(payment),
      payment: payment.id,
    })
  }
}

test "decisions close every question about an early or an extra payment" (seed: u64) {
  var rng = random.new(seed)
  for _ in 0..50 {
    var shop = one_order(edit rng, off_time: rng.below(3))
    if rng.below(2) == 0 { shop.repeat_one(edit rng) }
    shop.settle(_ => "A")
    for report in shop.reports() { expect report.questions.is_empty() }
  }
}

// Without the last payment, December's report gives p2 to o1. With it, o0 lacks less, o1 can have
// p0, and p2 would be left over where only December's report shows it.
test "a second payment is reported if it would pass the leftover along to another order" {
  var shop = Shop { lag: 3, margin: 7 }
  for at in [day(4) - 4h, day(2) + 10h] { _ = shop.book(:refund, at, 2) }
  shop.pay(:refund, day(4) - 4h, 2)
  shop.pay(:refund, day(3), 1)
  shop.pay(:refund, day(0) - 9h, 1)
  expect not shop.needs_person()
  shop.pay(:refund, day(30), 1, "o0")
  expect shop.needs_person()
}

test "a second payment that last month's report does read is matched the same way in both" {
  var shop = Shop { lag: 3, margin: 41 }
  for (at, cents) in [(day(0) + 4h, 4), (day(-2) - 6h, 2)] { _ = shop.book(:refund, at, cents) }
  for (at, cents) in [(day(2) - 10h, 2), (day(0) - 6h, 2), (day(0) - 3h, 1), (day(-3) - 9h, 1)] {
    shop.pay(:refund, at, cents)
  }

  shop.pay(:refund, day(16), 2, "o0")
  expect shop.needs_person()
}

test "a second payment is reported if only some of the earlier months' reports read it" {
  var shop = Shop { lag: 2, margin: 39 }
  _ = shop.book(:charge, day(0) + 4h, 2)
  for at in [day(0) + 4h, day(2)] { shop.pay(:charge, at, 1) }
  shop.pay(:charge, day(42), 1, "o0")
  expect shop.needs_person()
}

// Returns the orders that a report sets a payment against, where either side is in its month.
fn paid_by(report: Reconciliation, payment: Str) -> List<Text> {
  books = report.books
  books.links
    .filter(link => books.movements[link.movement].payment.id == payment)
    .filter(
      link => books.period.own.month.has(link.booked_at)
        or books.period.own.month.has(link.moved_at)
    )
    .map(link => "{books.orders[books.entries[link.entry].order].id}")
}

test "no payment with a reference pays for two orders, unless its own month asks about it" (
  seed: u64,
) {
  var rng = random.new(seed)
  for _ in 0..200 {
    var shop = empty_shop(edit rng)
    kind = any_kind(edit rng)
    ids = List.filled_by(2 + rng.below(2), _ => shop.book(kind, between(edit rng, -35, 65), 2))
    paid_at = between(edit rng, -20, 50)
    shop.pay(kind, paid_at, 2, "Orders {ids.join(", ")}")
    reports = shop.reports()
    is_asked = reports.any(report => {
      report.books.period.own.month.has(paid_at)
        and report.lines.any(line => line.reason is :payment_in_question)
    })

    expect is_asked or Set.of(reports.flat_map(report => paid_by(report, "p0"))).size <= 1

    shop.settle(_ => "o0")
    for report in shop.reports() { expect report.questions.is_empty() }
  }
}

test "a refund that was sent is no mismatch, wherever its order lies at the window's start" (
  seed: u64,
) {
  var rng = random.new(seed)
  for _ in 0..200 {
    var shop = empty_shop(edit rng)
    january = YearMonth { year: 2027, month: 1 }
    start = shop.report(january).books.period.own.window.start
    for number in 0..2 + rng.below(3) {
      sold_at = start + 1h * (rng.below(72 * shop.lag + 1) - 48 * shop.lag - 1)
      var sale = order("o{number}", sold_at, 2 + rng.below(3))
      shop.pay_on_time(edit rng, :charge, sold_at, sale.total_cents)
      if rng.below(3) > 0 {
        reversed = copy shop.payments[shop.payments.size - 1]
        (at, cents) = (day(5 + 4 * rng.below(4)), 1 + rng.below(reversed.amount_cents))
        sale.refunds.push(Refund { issued_at: at, amount_cents: cents })
        shop.payments.push(refund("r{number}", at, cents, of: reversed.id))
      }

      shop.orders.push(sale)
    }

    expect shop.report(january).lines.all(line => line.reason.category is not :mismatch)
  }
}

test "a refund too many is reported in some month, in a run of them across a month's edge" (
  seed: u64,
) {
  var rng = random.new(seed)
  for _ in 0..200 {
    var shop = Shop { lag: 3, margin: 7 }
    var sale = order("A", day(-200), 0), at = between(edit rng, -16, 8)
    if rng.below(2) == 0 {
      sale.refunds.push(Refund { issued_at: between(edit rng, -30, 30), amount_cents: 1 })
    }

    for _ in 0..2 + rng.below(2) {
      sale.refunds.push(Refund { issued_at: at, amount_cents: 1 })
      at += 1h * (48 + rng.below(96))
    }

    for back in sale.refunds { shop.pay_on_time(edit rng, :refund, back.issued_at, 1, "A") }
    shop.orders.push(sale)
    shop.repeat_one(edit rng)
    expect shop.needs_person()
  }
}
