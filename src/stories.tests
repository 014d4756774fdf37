// The life of one order, drawn with the truth known, to be read by the reports of several months.
import random { Rng }
import ./records { Kind, Order, Payment, Refund, signed }
import ./samples { charge, day, january, order }

// Every payment names the order. `fault` is how much more the processor has than it should.
pub data Story { sale: Order, payments: List<Payment>, is_slow: Bool, fault: Int = 0 }

// The sale and each refund are paid within the lag, whole or in parts. Most stories have one fault,
// in January: something isn't paid at all, or there's a payment too many. Amounts are small, so
// that they often agree by chance.
//
// With `is_slow`, half the payments come up to three weeks late, and none is one too many, since
// that couldn't be told from a late one.
pub fn draw(edit rng: Rng, lag: Duration, is_slow: Bool = false) -> Story {
  var story = Story {
    is_slow,
    sale: order("A", day(-20) + 1h * rng.below(60 * 24), 1 + rng.below(4)),
    payments: [],
  }

  var at = story.sale.placed_at
  story.pay(edit rng, :charge, at, story.sale.total_cents, lag)
  for _ in 0..rng.below(4) {
    // Refunds that are any closer could fairly be taken for each other.
    at += lag * 2 + 1h * (1 + rng.below(20 * 24))
    amount_cents = 1 + rng.below(3)
    story.sale.refunds.push(Refund { issued_at: at, amount_cents })
    story.pay(edit rng, :refund, at, amount_cents, lag)
  }

  if story.fault == 0 and not is_slow and rng.below(4) > 0 {
    kind: Kind = if rng.below(2) == 0 { :charge } else { :refund }
    cents = 1 + rng.below(4)
    story.add(kind, january().own.month.start + 1h * rng.below(31 * 24), cents)
    story.fault = signed(kind, cents)
  }

  story
}

fn Story.pay(edit self, edit rng: Rng, kind: Kind, due: Moment, cents: Int, lag: Duration) {
  if @fault == 0 and january().own.month.has(due) and rng.below(4) == 0 {
    @fault = -signed(kind, cents)
    return
  }

  var owed = cents
  while owed > 0 {
    part = 1 + rng.below(owed)
    is_late = @is_slow and rng.below(2) == 0
    delay = if is_late { 1h * rng.below(21 * 24) } else { lag * (rng.below(9) - 4) / 4 }
    @add(kind, due + delay, part)
    owed -= part
  }
}

fn Story.add(edit self, kind: Kind, at: Moment, cents: Int) {
  @payments.push(Payment { ..charge("p{@payments.size}", at, cents, "A"), kind })
}
