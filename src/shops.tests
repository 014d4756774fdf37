// Small random shops whose true history is known, read month after month as a bookkeeper would.
// These tests say what all the reports together have to show, however each one is matched.
import random { Rng }
import time { YearMonth }
import zone { Zone }
import ./decisions { Decision }
import ./period { Days }
import ./reasons { Evidence }
import ./reconcile { Reconciliation }
import ./records { Kind, Order, Payment }
import ./samples { charge, day, order }

data Shop {
  lag: Days,
  margin: Days,
  orders: List<Order> = [],
  payments: List<Payment> = [],
  decided: List<Decision> = [],
}

// Half the shops have the default options, and a few a margin of more than a month.
fn empty_shop(edit rng: Rng) -> Shop {
  if rng.below(2) == 0 { return Shop { lag: 3, margin: 7 } }
  lag = rng.below(4)
  Shop { lag, margin: 2 * lag + [0, 1, 5, 35][rng.below(4)] }
}

fn between(edit rng: Rng, first_day: Int, last_day: Int) -> Moment {
  day(first_day) + 1h * rng.below((last_day - first_day) * 24 + 1)
}

fn any_kind(edit rng: Rng) -> Kind {
  if rng.below(2) == 0 { :charge } else { :refund }
}

// Adds an order with just a sale or just a refund to be answered, and returns its id.
fn Shop.book(edit self, kind: Kind, at: Moment, cents: Int) -> Text {
  id = "o{@orders.size}"
  @orders.push(
    if kind is :charge { order(id, at, cents) } else { order(id, day(-200), 0, [(at, cents)]) }
  )
  id
}

fn Shop.pay(edit self, kind: Kind, at: Moment, cents: Int, reference: Str? = none) {
  @payments.push(Payment { ..charge("p{@payments.size}", at, cents, reference), kind })
}

// Pays within the lag, whole or in two parts.
fn Shop.pay_on_time(
  edit self,
  edit rng: Rng,
  kind: Kind,
  due: Moment,
  cents: Int,
  reference: Str? = none,
) {
  first = if rng.below(3) == 0 { rng.below(cents) } else { 0 }
  for part in [first, cents - first] {
    hours = if rng.below(3) == 0 { 0 } else { rng.below(48 * @lag + 1) - 24 * @lag }
    if part > 0 { @pay(kind, due + 1h * hours, part, reference) }
  }
}

// Each report gets just what the services would list for it.
fn Shop.report(self, month: YearMonth) -> Reconciliation {
  dates = period.of_month(month, Zone.new_utc(), @margin, @lag) else panic("the month is in range")
  window = dates.window
  reconcile.run(
    dates,
    @orders.filter(
      sale => window.has(sale.placed_at) or sale.refunds.any(back => window.has(back.issued_at))
    ),
    @payments.filter(payment => window.has(payment.created_at)),
    Evidence { is_complete: true, read_at: day(200) },
    decided: @decided,
  )
}

fn Shop.reports(self) -> List<Reconciliation> {
  YearMonth { year: 2026, month: 11 }.through(YearMonth { year: 2027, month: 3 })
    .map(month => @report(month))
}

fn Shop.needs_person(self) -> Bool { @reports().any(report => report.needs_person()) }

test "a second payment is reported in some month, though the first had no reference" (seed: u64) {
  var rng = random.new(seed)
  for _ in 0..200 {
    var shop = empty_shop(edit rng)
    kind = any_kind(edit rng)
    for _ in 0..1 + rng.below(3) {
      (at, cents) = (between(edit rng, -7, 4), 2 + rng.below(3))
      _ = shop.book(kind, at, cents)
      shop.pay_on_time(edit rng, kind, at, cents)
    }

    shop.pay(kind, between(edit rng, 4, 60), 1 + rng.below(4), "o0")
    expect shop.needs_person()
  }
}
