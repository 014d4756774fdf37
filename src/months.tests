// Small random months, crowded with equal amounts and close times so that ties are common.
import random { Rng }
import time
import ./decisions { Action, Decision }
import ./period { Period }
import ./reasons { Evidence }
import ./reconcile { Input }
import ./records { Kind, Order, Payment }
import ./samples { amount_of, charge, day, dollar_input, in_euros, january, order }

// The gaps between these lie on both sides of each band's edge, and of each lag's.
const minutes = [0, 0, 0, 10, 11, 60, 71, 1440, 1500, 2880, 4320, 4400]

// Orders are named o0, o1 and so on, and payments p0, p1 and so on. Both come in no order of time.
pub fn draw(seed: u64, count: Size) -> List<Input> {
  var rng = random.new(seed), months = List<Input>()
  for _ in 0..count { months.push(draw_one(edit rng)) }
  months
}

// The same kind of months, with a person's decisions. Some rows are for another month, and some
// name a record that isn't there or is in another currency.
pub fn draw_decided(seed: u64, count: Size) -> List<Input> {
  var rng = random.new(~seed), months = draw(seed, count)
  for edit month in months {
    payment_ids = (month.payments + month.left_out.payments).map(listed => "{listed.id}") + ["gone"]
    for payment in payment_ids {
      if rng.below(4) > 0 { continue }
      row = Decision {
        line: month.decided.size + 2,
        month: row_month(edit rng),
        action: :stray,
        payment,
      }

      month.decided.push(
        if rng.below(3) == 0 {
          row
        } else {
          Decision { ..row, action: :match_payment, order: "o{rng.below(4)}" }
        }
      )
    }

    for sale in month.orders.map(listed => "{listed.id}") + ["gone"] {
      for action in [Action.accept_sale, :accept_refund] {
        if rng.below(2) == 0 {
          month.decided.push(Decision { ..accepting(edit rng, month, action), order: sale })
        }
      }
    }

    for payment in payment_ids {
      if rng.below(2) == 0 {
        month.decided.push(Decision { ..accepting(edit rng, month, :accept_payment), payment })
      }
    }
  }

  months
}

const pieces: List<Text> = ["o0", "o1", "o2", "o3", "o0", "o1", "o2", "O1", "o10", "Order"]
const joints: List<Text> = [" ", " ", ",", " #", "#", "\t", ". ", " (", "): ", "; ", "-", ".", ""]

// The same months with decisions, in which half the payments have a reference of a few pieces. It
// may name one order or several, have an id in part of a word, or be the id of an order in euros.
pub fn draw_worded(seed: u64, count: Size) -> List<Input> {
  var rng = random.new(seed ^ 1), months = draw_decided(seed, count)
  for edit month in months {
    for edit listed in month.payments { reword(edit rng, edit listed) }
    for edit listed in month.left_out.payments { reword(edit rng, edit listed) }
    id = pick(edit rng, ["#o0", "o1.", "o10", "other"])
    month.left_out.orders.push(Order { ..order(id, day(10), 1), currency: "EUR" })
  }

  months
}

fn reword(edit rng: Rng, edit listed: Payment) {
  if rng.below(2) == 0 { return }
  var text = "{pick(edit rng, ["", "", "#", " ", "("])}{pick(edit rng, pieces)}"
  for _ in 0..rng.below(3) { text.add("{pick(edit rng, joints)}{pick(edit rng, pieces)}") }
  listed.reference = "{text}{pick(edit rng, ["", "", ".", " ", ")."])}"
}

fn accepting(edit rng: Rng, month: Input, action: Action) -> Decision {
  line = month.decided.size + 2
  Decision {
    line,
    month: row_month(edit rng),
    action,
    amount: amount_of(1 + rng.below(4)),
    note: "Why",
  }
}

fn row_month(edit rng: Rng) -> time.YearMonth {
  time.YearMonth { year: 2027, month: pick(edit rng, [1, 1, 1, 2]) }
}

// Months of sales that are paid whole or in two parts, at once or later, with no references. So
// many splits at checkout have a part that another sale wants, and some wait for each other.
pub fn draw_splits(seed: u64, count: Size) -> List<Input> {
  var rng = random.new(seed), months = List<Input>()
  for _ in 0..count {
    var orders = List<Order>(), payments = List<Payment>()
    for number in 0..2 + rng.below(5) {
      (at, cents) =
        (day(10) + 20m * pick(edit rng, [0, 1, 2, 3, 30, 70, 150, 220]), 1 + rng.below(7))
      orders.push(order("o{number}", at, cents))
      first = rng.below(cents)
      paid_at = at + pick(edit rng, [0m, 0m, 0m, 11m, 30m, 2h])
      for part in [first, cents - first] {
        if part > 0 { payments.push(charge("p{payments.size}", paid_at, part)) }
      }
    }

    evidence = Evidence { is_complete: true, read_at: day(60) }
    months.push(dollar_input(january(), orders, payments, evidence))
  }

  months
}

// Months of a few orders whose records lie days apart, from before the window to after it. Most
// payments come near a sale or a refund, and the rest at any time.
pub fn draw_spread(seed: u64, count: Size) -> List<Input> {
  var rng = random.new(seed), months = List<Input>()
  for _ in 0..count {
    around = pick(edit rng, [-16, -8, -2, 26, 34])
    var orders = List<Order>(), payments = List<Payment>()
    for number in 0..1 + rng.below(3) {
      id = "o{number}"
      refunds = List.filled_by(rng.below(4), _ => {
        (day(pick(edit rng, [around, around, 5]) + rng.below(10)), 1 + rng.below(2))
      })

      sale = order(id, day(around + rng.below(6)), 1 + rng.below(3), refunds)
      orders.push(sale)
      for at, (due, cents) in [(sale.placed_at, Int(sale.total_cents))] + refunds {
        for _ in 0..pick(edit rng, [0, 1, 1, 1, 2]) {
          when = if rng.below(3) == 0 {
            day(rng.below(60) - 14)
          } else {
            due + 24h * (rng.below(7) - 3)
          }

          reference = pick(edit rng, ["", "", id, id, "Order {id}"])
          var paid = charge("p{payments.size}", when, cents)
          if reference != "" { paid.reference = reference }
          if at > 0 {
            paid.kind = :refund
            paid.charge = "p{rng.below(payments.size + 1)}"
          }

          payments.push(paid)
        }
      }
    }

    evidence = Evidence { is_complete: rng.below(10) > 0, read_at: day(60) }
    var month = dollar_input(january(), orders, payments.first_items(12), evidence)
    if rng.below(3) == 0 {
      month.decided.push(Decision {
        line: 2,
        month: row_month(edit rng),
        action: :match_payment,
        order: "o0",
        payment: "p{rng.below(4)}",
      })
    }

    months.push(month)
  }

  months
}

fn draw_one(edit rng: Rng) -> Input {
  dates = january()
  edges = [
    dates.own.month.start,
    dates.own.month.end,
    dates.own.margins.start,
    dates.own.window.start,
  ]
  around = pick(edit rng, edges.map(edge => edge - 1h) + [day(10)])

  var orders = List<Order>()
  for number in 0..rng.below(5) {
    var refunds = List<(Moment, Int)>()
    for _ in 0..rng.below(3) { refunds.push((moment(edit rng, around), rng.below(4))) }
    orders.push(order("o{number}", moment(edit rng, around), rng.below(6), refunds))
  }

  var payments = List<Payment>()
  for number in 0..rng.below(9) { payments.push(payment(edit rng, "p{number}", around)) }

  for number in 0..rng.below(4) {
    var drawn = in_euros(payment(edit rng, "f{number}", around))
    if drawn.kind is :refund and rng.below(3) == 0 { drawn.charge = "f{rng.below(2)}" }
    payments.push(drawn)
  }

  lag = 24h * rng.below(4)
  evidence = Evidence {
    is_complete: rng.below(6) > 0,
    read_at: pick(edit rng, [day(60), day(60), around + 72h]),
  }

  dollar_input(Period { ..dates, lag }, orders, payments, evidence)
}

// Some references and charges name a record that isn't there.
fn payment(edit rng: Rng, id: Str, around: Moment) -> Payment {
  kind = pick(edit rng, [Kind.charge, :charge, :charge, :refund, :refund, :refund, :fee])
  var drawn = charge(id, moment(edit rng, around), rng.below(5), fee: rng.below(3) - 1)
  drawn.kind = kind
  if rng.below(4) == 0 { drawn.reference = "o{rng.below(4)}" }
  if kind is :refund and rng.below(2) == 0 { drawn.charge = "p{rng.below(6)}" }
  drawn
}

fn moment(edit rng: Rng, around: Moment) -> Moment {
  if rng.below(12) == 0 { day(-40) } else { around + 1m * pick(edit rng, minutes) }
}

fn pick<T: Copy + Owned>(edit rng: Rng, choices: [T]) -> T { choices[rng.below(choices.size)] }
